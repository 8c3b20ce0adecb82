import widgets/dialog
import ./navigation
import ./rules/sample { Sample, SampleNumber }
import ./session

pub view NewSample(on.close) {
  var number: SampleNumber? = session.random_sample().number

  fn start() {
    session.start(Sample { number: @number else return })
    navigation.show(:bench)
    on.close()
  }

  <dialog.Dialog aria-label="New sample" on.close={on.close()}>
    <form on.submit={start()}>
      <h2>"New sample"</h2>
      <label>
        "Sample number"
        <input inputmode="numeric" required value={edit @number}/>
        <small>
          "Any number from 100 to 999. The same number always gives the same acid, so you can compare results with a friend."
        </small>
      </label>
      if session.has_unfinished_work {
        <p class="alert warning">"This pours away the run that you're in the middle of."</p>
      }
      <footer>
        <button type="button" on.click={on.close()}>"Cancel"</button>
        <button class="primary">"Start"</button>
      </footer>
    </form>
  </dialog.Dialog>
}
