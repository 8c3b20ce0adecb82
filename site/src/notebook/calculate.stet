import ../rules/agreement { widest_agreement }
import ../session
import ./reading { Entry, ProblemNotice }
import ./results { TiterChoice, TitrateAgain }

pub view Calculate() {
  live acid = session.run.sample.acid()

  <form class="step" on.submit={session.hand_in()}>
    <p>
      "You titrated 25.00 mL of {@acid.title} with 0.1000 mol/L sodium hydroxide. Give its concentration to at least three significant figures. Keep a mean titer to at least two decimals, and round nothing else until the answer."
    </p>
    <p>"There's a mark for using two or more titers that agree to within {widest_agreement} mL."</p>
    <p class="equation">{@acid.equation}</p>
    <div class="moves">
      <Entry
        label="First reading"
        unit="mL"
        text={session.entries.first}
        on.write={session.write_first(value)}
      />
      <Entry
        label="Final reading"
        unit="mL"
        text={session.entries.final}
        on.write={session.write_final(value)}
      />
    </div>
    if session.is_repeat { <TiterChoice/> }
    <Entry
      label="Concentration of the acid"
      unit="mol/L"
      text={session.entries.answer}
      on.write={session.write_answer(value)}
    />
    <ProblemNotice/>
    <footer>
      <button type="button" class="ghost" on.click={session.look_at_final_level()}>"Back"</button>
      <TitrateAgain/>
      <button class="primary">"Hand it in"</button>
    </footer>
  </form>
}
