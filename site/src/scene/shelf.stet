// The bottles and the pipette, which act out the move that was just made.
import ../rules/bench { Bench }
import ../rules/move { Move }
import ../rules/sample { Bottle, Sample }

fn bottle_for(move: Move?) -> Bottle? {
  match try move {
    :rinse(_, :water) | :wash_down => :water
    :rinse(glass, :solution) => glass.solution
    :fill => :alkali
    :pipette_acid => :acid
    :add_indicator => :indicator
    else => none
  }
}

pub view Shelf(sample: Sample, last_move: Move?) {
  used = bottle_for(last_move)

  <rect x="-10" width="370" height="10" rx="3" fill="#c39a6b"/>
  <path d="M20 10 v24 l22 -24 M330 10 v24 l-22 -24" fill="#a67f53"/>
  <g transform="translate(48 0)" class.lifted={used == :alkali}>
    <Reagent name="NaOH" detail="0.1000 M" cap="#1d6fa5"/>
  </g>
  <g transform="translate(146 0)" class.lifted={used == :acid}>
    <Reagent name={sample.acid().formula} detail="No. {sample.number}" cap="#d9622b"/>
  </g>
  <g transform="translate(228 0)" class.lifted={used == :indicator}><Dropper/></g>
  <g transform="translate(304 0)" class.lifted={used == :water}><WashBottle/></g>
}

view Reagent(name: Str, detail: Str, cap: Literal) {
  outline = "M-13 -104 v10 q-27 4 -27 22 V-8 q0 8 8 8 h64 q8 0 8 -8 V-72 q0 -18 -27 -22 v-10"

  <path class="glass-back" d={outline}/>
  <rect class="liquid" x="-39" y="-74" width="78" height="73" rx="6"/>
  <path class="glass-edge" d={outline}/>
  <rect x="-17" y="-118" width="34" height="16" rx="3" fill={cap}/>
  <rect x="-33" y="-60" width="66" height="44" rx="3" fill="#fffdf6"/>
  <text class="name" y="-40">{name}</text>
  <text y="-23">{detail}</text>
}

view Dropper() {
  <rect x="-6" y="-94" width="12" height="28" rx="6" fill="#2b3440"/>
  <path d="M-9 -62 q-19 4 -19 16 V-6 q0 6 6 6 h44 q6 0 6 -6 V-46 q0 -12 -19 -16 z" fill="#8a5324"/>
  <rect x="-11" y="-72" width="22" height="11" rx="2" fill="#e6178a"/>
  <rect x="-28" y="-38" width="56" height="24" fill="#fffdf6"/>
  <text y="-22">"indicator"</text>
}

view WashBottle() {
  <path class="spout" d="M0 -96 v-18 q0 -12 -12 -8 l-24 10"/>
  <rect class="plastic" x="-29" y="-88" width="58" height="87" rx="13"/>
  <rect x="-13" y="-100" width="26" height="13" rx="3" fill="#2f9e8f"/>
  <text class="name" y="-44">"H₂O"</text>
  <text y="-27">"distilled"</text>
}

// The origin is the pipette's tip, and it lies to the right of that.
pub view Pipette(bench: Bench, last_move: Move?) {
  outline =
    "M0 0 L26 -4 H104 q8 -9 20 -9 h52 q12 0 20 9 H300 v8 H196 q-8 9 -20 9 h-52 q-12 0 -20 -9 H26 z"

  <path class="peg" d="M60 8 h14 M232 8 h14"/>
  <g
    class.delivering={last_move == :pipette_acid}
    class.lifted={last_move is some(:rinse(:pipette, _))}
  >
    <path class="glass-back" d={outline}/>
    <path class="liquid aliquot" d={outline}/>
    if bench.glass.at(:pipette).acid == 0 {
      for i in 0..4 {
        <circle class="bead pipette-water" cx={128 + i * 15} cy={i % 2 * 8 - 4} r="3"/>
      }
    }
    <path class="glass-edge" d="{outline} M250 -4 v8"/>
  </g>
}
