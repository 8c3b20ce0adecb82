import icons { Icon }
import widgets/shortcuts
import ../keys
import ../scene/flask { Swatch, describe_flask }
import ../session
import ./tap { TapControls }

pub view Titrate() {
  live splashes = session.titration.bench.glass.drops(:wall)

  <div class="step">
    <p>
      "A pink cloud forms where the alkali lands, and swirling clears it. The nearer the end, the larger the cloud, so slow down. Stop at the first faint pink that stays."
    </p>
    <section class="station">
      <header><h3>"Tap"</h3><p class="muted state">{session.flow.title}</p></header>
      <TapControls/>
    </section>
    <section class="station">
      <header>
        <h3>"Flask"</h3>
        <p class="muted state">
          if @splashes == 0 {
            "Clean walls"
          } else {
            "{@splashes.with_noun("splash", "splashes")} on the walls"
          }
        </p>
      </header>
      <div class="moves">
        <button on.click={session.swirl()}><Icon name={icons.rotate_cw}/>"Swirl"</button>
        <button on.click={session.perform(:wash_down)}>
          <Icon name={icons.droplets}/>"Wash down"
        </button>
        <button on.click={session.perform(:add_indicator)}>"Add indicator"</button>
      </div>
    </section>
    <div class="observation">
      <Swatch bench={session.titration.bench}/>
      <p role="status">{describe_flask(session.titration.bench)}</p>
    </div>
    <footer>
      if session.titration.bench.has_funnel {
        <button class="ghost" on.click={session.perform(:remove_funnel)}>
          "Take out the funnel"
        </button>
      }
      <button class="primary" on.click={session.look_at_final_level()}>"Read the burette"</button>
    </footer>
    <details class="wide-only">
      <summary>"Keyboard shortcuts"</summary>
      <shortcuts.Sheet commands={keys.commands}/>
    </details>
  </div>
}
