// The whole laboratory, drawn from the run in progress.
import ../rules/bench { scale_length }
import ../session
import ./burette { Burette, Outflow, level_y }
import ./flask { Flask, WasteBeaker }
import ./lens { Eye, Lens }
import ./shelf { Pipette, Shelf }

const burette_x = 210
const tip_y = 520.0
const scale_height = 330.0

// Clicking the tap itself opens it to a trickle, or closes it from any flow.
fn turn_tap() {
  if session.flow == :closed { session.toggle_tap(:trickle) } else { session.close_tap() }
}

pub view Scene() {
  live bench = session.titration.bench
  live last_move = session.titration.moves.last()

  <svg viewBox="0 0 700 750" role="group" aria-label="The bench">
    <Room/>
    <g class="shelf" transform="translate(330 452)">
      <Shelf sample={@bench.glass.sample} last_move={@last_move}/>
    </g>
    <Stand/>
    <g
      class="sliding"
      style.translate={if @bench.has_begun() { "56px 706px" } else { "210px 692px" }}
    >
      <WasteBeaker drops={@bench.glass.drops(:waste)}/>
    </g>
    <g
      class="sliding"
      style.translate={if @bench.has_begun() { "210px 692px" } else { "425px 706px" }}
    >
      <g
        class.rinsing={@last_move is some(:rinse(:flask, _))}
        class.swirling={session.swirl.running}
      >
        <Flask bench={@bench}/>
      </g>
    </g>
    <g transform="translate(355 506)"><Pipette bench={@bench} last_move={@last_move}/></g>
    <g
      transform="translate({burette_x} {tip_y})"
      class.rinsing={@last_move is some(:rinse(:burette, _))}
    >
      <Burette bench={@bench} height={scale_height} flow={session.flow}/>
      <Outflow bench={@bench} flow={session.flow}/>
      <circle
        class="tap-target"
        class.usable={session.can_use_tap}
        role="presentation"
        cy="-64"
        r="34"
        on.click={turn_tap()}
      />
    </g>
    <Magnifier/>
  </svg>
}

// The lens hangs beside the burette, and comes forward while a reading is being taken.
view Magnifier() {
  bench = session.titration.bench
  is_reading = session.step is :first_reading | :final_reading
  meniscus_y =
    tip_y + level_y(if bench.level() <= scale_length { bench.level() } else { 14 }, scale_height)

  <path class="leader" d="M{burette_x + 18} {meniscus_y} L470 200"/>
  <circle class="leader" cx={burette_x} cy={meniscus_y} r="18"/>
  <g class="magnifier" class.near={is_reading}>
    <Lens bench={bench} eye={session.eye}/>
    <Eye height={session.eye}/>
  </g>
}

// The room runs on past the drawing's edges, so that it fills a frame of any shape.
view Room() {
  <rect x="-1500" y="-1000" width="3700" height="1680" fill="url(#wall-tiles)"/>
  <rect x="-1500" y="672" width="3700" height="54" fill="#46606b"/>
  <rect x="-1500" y="726" width="3700" height="1000" fill="#2b3f48"/>
}

view Stand() {
  <rect x="116" y="110" width="9" height="584" rx="4" fill="#94a5ad"/>
  <rect x="104" y="692" width="212" height="16" rx="4" fill="#22333b"/>
  <rect x="126" y="686" width="168" height="12" rx="3" fill="#fff"/>
  for y in [180, 380] {
    <rect x="120" y={y} width="76" height="7" fill="#94a5ad"/>
    <rect x="109" y={y - 8} width="23" height="23" rx="4" fill="#46606b"/>
    <rect x="190" y={y - 6} width="40" height="19" rx="5" fill="#c39a6b"/>
  }
}
