import ../progress
import ../rules/step { Step }
import ../session
import ./calculate { Calculate }
import ./demonstrator { Demonstrator }
import ./prepare { Prepare }
import ./reading { FinalReading, FirstReading }
import ./results { Results }
import ./titrate { Titrate }

pub view Notebook() {
  <ol class="steps" aria-label="Steps">
    for step in Step.all {
      <li
        class.done={Int(step) < Int(session.step)}
        aria-current={if step == session.step { "step" } else { "false" }}
      >
        {step.title}
      </li>
    }
  </ol>
  <h2 id="step-heading" tabindex="-1">{session.step.heading}</h2>
  if progress.has_failed and session.has_unfinished_work {
    <p class="alert warning" role="alert">
      "This browser can't save your run, so a reload would lose it."
    </p>
  }
  match session.step {
    :prepare => <Prepare/>
    :first_reading => <FirstReading/>
    :titrate => <Titrate/>
    :final_reading => <FinalReading/>
    :calculate => <Calculate/>
  }
  if session.is_repeat and session.step != :calculate { <Results/> }
  <Demonstrator/>
}
