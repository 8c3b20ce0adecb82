import ../rules/sight { EyeHeight }
import ../session
import ./results { TitrateAgain }

table describe_eye(eye: EyeHeight) -> Str {
  0     => "Level with the meniscus"
  1..=3 => "Above the meniscus"
  else  => "Below the meniscus"
}

pub view FirstReading() {
  <form class="step" on.submit={session.begin_titration()}>
    <HowToRead/>
    <Entry
      label="First reading"
      unit="mL"
      text={session.entries.first}
      on.write={session.write_first(value)}
    />
    <ProblemNotice/>
    <footer>
      <button type="button" class="ghost" on.click={session.return_to_preparing()}>"Back"</button>
      <button class="primary">"Put the flask under the tap"</button>
    </footer>
  </form>
}

pub view FinalReading() {
  <form class="step" on.submit={session.begin_calculation()}>
    <HowToRead/>
    <Entry
      label="Final reading"
      unit="mL"
      text={session.entries.final}
      on.write={session.write_final(value)}
    />
    <ProblemNotice/>
    <footer>
      <button type="button" class="ghost" on.click={session.return_to_titrating()}>
        "Back to the tap"
      </button>
      <TitrateAgain/>
      <button class="primary">"Work it out"</button>
    </footer>
  </form>
}

view HowToRead() {
  <p>
    "Read the " <strong>"bottom"</strong>
    " of the curved surface, the meniscus, to the nearest 0.05 mL. The numbers grow downward, and each small division is 0.10 mL."
  </p>
  <label>
    "Height of your eye"
    <input
      type="range"
      min="-3"
      max="3"
      aria-label="Height of your eye"
      aria-valuetext={describe_eye(session.eye)}
      value={session.eye}
      on.input={session.move_eye(value)}
    />
    <small>{describe_eye(session.eye)}</small>
  </label>
}

pub view Entry(label: Str, unit: Str, text: Text, on.write: Text) {
  <label>
    {label}
    <span class="input">
      <input
        inputmode="decimal"
        autocomplete="off"
        aria-label={label}
        value={text}
        on.input={on.write(value)}
      />
      <span class="muted">{unit}</span>
    </span>
  </label>
}

pub view ProblemNotice() {
  if session.problem is some(problem) { <p class="alert danger" role="alert">{problem.message}</p> }
}
