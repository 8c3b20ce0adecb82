import icons { Icon }
import widgets/toasts
import ./notebook/prepare { Prepare }
import ./scene/scene { Scene }
import ./scene/shapes { SharedShapes }
import ./session

view Page() {
  live sample = session.run.sample()

  <div class="app">
    <header class="masthead">
      <h1><Icon name={icons.flask_conical}/>"Titration Bench"</h1>
      <p class="muted sample">
        "Sample {@sample.number}: how strong is this {@sample.acid().title}?"
      </p>
    </header>
    <main class="laboratory">
      <div class="scene"><Scene/></div>
      <div class="notebook"><Prepare/></div>
    </main>
    <SharedShapes/>
    <toasts.ToastList/>
  </div>
}
