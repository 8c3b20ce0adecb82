import ../results_table { ResultsTable, titration_name }
import ../session

pub view Results() {
  <section class="station">
    <h3>"Your results"</h3>
    <ResultsTable rows={session.results}>
      view name(at) { {titration_name(at)} }
    </ResultsTable>
  </section>
}

pub view TiterChoice() {
  <section class="station">
    <h3>"Your results"</h3>
    <p>"Tick the titers to use, and work from their mean."</p>
    <ResultsTable rows={session.results}>
      view name(at) {
        <label>
          <input
            type="checkbox"
            checked={session.results.get(at)?.is_chosen == true}
            on.change={session.choose_titer(at, checked)}
          />
          {titration_name(at)}
        </label>
      }
    </ResultsTable>
  </section>
}

pub view TitrateAgain() {
  if session.can_repeat {
    <button type="button" on.click={session.titrate_again()}>"Titrate again"</button>
  }
}
