// The origin of these drawings is the end of the burette's tip.
import ../flow { Flow }
import ../rules/bench { Bench, scale_length }
import ./flask { fall_height }

const last_mark_y = -100.0
const tube_bottom_y = -86.0
const drops_in_air = 4

// Where a level comes on a burette whose scale is drawn this tall.
pub fn level_y(level: Int, height: F64) -> F64 {
  last_mark_y - height * F64(scale_length - level) / F64(scale_length)
}

pub view Burette(bench: Bench, height: F64, flow: Flow) {
  top = level_y(0, height) - 24.0
  surface = level_y(bench.level(), height)
  holds_liquid = bench.level() <= scale_length
  tube = "M-13 {top} V{tube_bottom_y} l6 10 V-28 L-2.5 0 h5 L7 -28 V-76 l6 -10 V{top}"

  <path class="glass-back" d={tube}/>
  if holds_liquid {
    <rect
      class="liquid column"
      x="-13"
      y={surface}
      width="26"
      height={tube_bottom_y - surface + 0.5}
    />
    <path class="liquid" d="M-13 {tube_bottom_y} l6 10 V-28 L-2.5 0 h5 L7 -28 V-76 l6 -10 z"/>
    <Bubble drops={bench.bubble()}/>
  } else if bench.glass.at(:burette).alkali == 0 {
    for i in 0..7 {
      <ellipse
        class="bead rinse-water"
        cx={i * 5 % 9 - 1}
        cy={level_y(70 + i * 140, height)}
        rx="2.6"
        ry="3.8"
      />
    }
  }
  <Scale height={height}/>
  <path class="glass-edge" d={tube}/>
  if bench.has_funnel {
    <g transform="translate(0 {top})"><Funnel drops={bench.glass.drops(:funnel)}/></g>
  }
  <Tap flow={flow}/>
}

view Scale(height: F64) {
  for ml in 0..=50 {
    y = level_y(ml * 20, height)
    <path class="mark" d="M-13 {y} h{if ml % 5 == 0 { 15 } else { 7 }}"/>
    if ml % 10 == 0 { <text x="19" y={y + 4.0}>"{ml}"</text> }
  }
}

view Bubble(drops: Int) {
  if drops > 0 {
    <rect class="bubble" x="-5" y="-48" width="10" height={6.0 + 2.5 * F64(drops)} rx="5"/>
  }
}

view Funnel(drops: Int) {
  outline = "M-4 16 V-6 L-34 -42 H34 L4 -6 V10 z"

  <g class="funnel">
    <path class="glass-back" d={outline}/>
    for i in 0..drops {
      <circle class="bead" cx={i * 8 - 16} cy={-20 - (i - 2).abs() * 7} r="2.8"/>
    }
    <path class="glass-edge" d={outline}/>
  </g>
}

view Tap(flow: Flow) {
  <g transform="translate(0 -64)">
    <circle class="barrel" r="12"/>
    <rect
      class="handle"
      x="-27"
      y="-5.5"
      width="54"
      height="11"
      rx="5.5"
      style.rotate="{flow.handle_angle}deg"
    />
    <circle r="3" fill="#fff"/>
  </g>
}

// What falls from the tip. Each drop has its own key, so that each one falls just once.
pub view Outflow(bench: Bench, flow: Flow) {
  // Otherwise the last drops would seem to fall again whenever the bench came back into view.
  var already_fallen = bench.released

  // The count starts again with each titration, and each sample.
  task follow_count {
    restart on bench.released

    @already_fallen = min(@already_fallen, bench.released)
  }

  if flow == :stream {
    <path class="jet" d="M0 0 V{fall_height(bench)}"/>
  } else {
    for number in max(bench.released - drops_in_air, @already_fallen)..bench.released key number {
      <path
        class="drop"
        d="M0 -2 q7 11 0 12 q-7 -1 0 -12"
        style.translate="0 {fall_height(bench) - 8.0}px"
      />
    }
  }
}
