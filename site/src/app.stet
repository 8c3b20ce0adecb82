import icons { Icon }
import widgets/tabs
import widgets/toasts
import ./keys
import ./navigation { Screen }
import ./new_sample { NewSample }
import ./notebook/notebook { Notebook }
import ./past_runs { PastRuns }
import ./review/review { Review }
import ./scene/scene { Scene }
import ./scene/shapes { SharedShapes }
import ./session

fn switch_to(screen: Screen) {
  session.close_tap()
  navigation.show(screen)
}

view Page() {
  live sample = session.run.sample
  var is_choosing_sample = false

  fn choose_sample() {
    session.close_tap()
    @is_choosing_sample = true
  }

  <div class="app" on.keydown={keys.press(event)}>
    <SharedShapes/>
    <header class="masthead">
      <h1><Icon name={icons.flask_conical}/>"Titration Bench"</h1>
      <p class="muted sample">
        if navigation.screen == :bench {
          "Sample {@sample.number}: how strong is this {@sample.acid().title}?"
        }
      </p>
      <tabs.Tabs
        id="screens"
        aria-label="Screens"
        items={Screen.all}
        selected={navigation.screen}
        on.select={switch_to(value)}
      >
        view label(screen) { {screen.title} }
      </tabs.Tabs>
      <button class="ghost" on.click={choose_sample()}>"New sample"</button>
    </header>
    <main>
      <tabs.Panel id="screens">
        match navigation.screen {
          :bench => <Laboratory/>
          :debrief => <div class="desk"><Review/></div>
          :logbook => <div class="desk"><PastRuns/></div>
        }
      </tabs.Panel>
    </main>
    if @is_choosing_sample { <NewSample on.close={@is_choosing_sample = false}/> }
    <toasts.ToastList/>
  </div>
}

view Laboratory() {
  <div class="laboratory" class.titrating={session.step == :titrate}>
    <div class="scene"><Scene/></div>
    <div class="notebook"><Notebook/></div>
  </div>
}
