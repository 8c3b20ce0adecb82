import icons { Icon }
import widgets/toasts
import ./new_sample { NewSample }
import ./notebook/notebook { Notebook }
import ./scene/scene { Scene }
import ./scene/shapes { SharedShapes }
import ./session

view Page() {
  live sample = session.run.sample()
  var is_choosing_sample = false

  fn choose_sample() {
    session.close_tap()
    @is_choosing_sample = true
  }

  <div class="app">
    <header class="masthead">
      <h1><Icon name={icons.flask_conical}/>"Titration Bench"</h1>
      <p class="muted sample">
        "Sample {@sample.number}: how strong is this {@sample.acid().title}?"
      </p>
      <button class="ghost" on.click={choose_sample()}>"New sample"</button>
    </header>
    <main class="laboratory">
      <div class="scene"><Scene/></div>
      <div class="notebook"><Notebook/></div>
    </main>
    if @is_choosing_sample { <NewSample on.close={@is_choosing_sample = false}/> }
    <SharedShapes/>
    <toasts.ToastList/>
  </div>
}
