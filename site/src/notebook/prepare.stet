// The first step. It offers good and bad moves alike, and says what was done but not if it was
// wise.
import ../rules/bench { Bench }
import ../rules/color { has_indicator }
import ../rules/mean { most_titrations }
import ../rules/move { Glass }
import ../rules/sample { indicator_per_drop }
import ../session { perform }
import ./tap { TapControls }

pub view Prepare() {
  <div class="step">
    <p>
      if session.is_repeat {
        "This is titration {session.run.titrations.size}, of {most_titrations} at most. The flask has been poured away, and the rest is as you left it."
      } else {
        "Find the concentration of this {session.run.sample.acid().title}, then see what each slip cost you. The glassware is still wet from the wash."
      }
    </p>
    <Station glass={:burette}>
      <button on.click={perform(:fill)}>"Fill with alkali"</button>
      <button disabled={not session.titration.bench.has_funnel} on.click={perform(:remove_funnel)}>
        "Take out the funnel"
      </button>
      <small class="muted">"Run the tap into the waste:"</small>
      <TapControls/>
    </Station>
    <Station glass={:pipette}></Station>
    <Station glass={:flask}>
      <button on.click={perform(:pipette_acid)}>"Pipette in the acid"</button>
      <button on.click={perform(:add_indicator)}>"Add indicator"</button>
    </Station>
    <footer>
      <button class="primary" on.click={session.finish_preparing()}>"Read the burette"</button>
    </footer>
  </div>
}

view Station(glass: Glass, children: view() = view() {}) {
  <section class="station">
    <header>
      <h3>{glass.place.title}</h3>
      <p class="muted state" role="status">{state_of(glass, session.titration.bench)}</p>
    </header>
    <div class="moves">
      <button aria-label="Rinse with water: {glass.name}" on.click={perform(:rinse(glass, :water))}>
        "Rinse with water"
      </button>
      <button
        aria-label="Rinse with {glass.solution.name}: {glass.name}"
        on.click={perform(:rinse(glass, :solution))}
      >
        "Rinse with {glass.solution.name}"
      </button>
      children()
    </div>
  </section>
}

fn state_of(glass: Glass, bench: Bench) -> Text {
  held = bench.glass.at(glass.place)
  contents: Text = match glass {
    :burette if bench.is_filled() => "Filled with alkali"
    :burette if held.drops > glass.film => "Running low"
    :flask if bench.has_aliquot => "25.00 mL of acid"
    :flask if bench.has_leftover_film => "Wet with a {if bench.shade() == :colorless { "colorless" } else { "pink" }} film from the last titration"
    _ if held.acid + held.alkali > 0 => "Wet with {glass.solution.name}"
    else => "Wet with water"
  }

  if not has_indicator(held) { return contents }
  "{contents}, {held.indicator / indicator_per_drop} drops of indicator"
}
