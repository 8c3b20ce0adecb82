// The pH of two replays around their end points, against the titer.
import ../rules/bench { Bench }
import ../rules/units { drops_per_ml }

const left = 46.0
const right = 508.0
const bottom = 118.0
const height_per_ph = 8.0

// The titers that the chart covers, in whole milliliters.
data Span { from: Int, to: Int }

fn Span.around(one: [Bench], other: [Bench]) -> Span {
  ends = [one, other].map(benches => benches[benches.size - 1].titer()).sorted()
  Span { from: max(ends[0] / drops_per_ml - 1, 0), to: ends[1] / drops_per_ml + 1 }
}

fn Span.x(self, drops: Int) -> F64 {
  left + (right - left) * (F64(drops) / F64(drops_per_ml) - F64(@from)) / F64(@to - @from)
}

fn Span.ticks(self) -> List<Int> {
  gap = (@to - @from).ceil_div(6)
  List.filled_by((@to - @from) / gap + 1, i => @from + i * gap)
}

fn ph_y(ph: F64) -> F64 { bottom - ph * height_per_ph }

pub view Curves(kept: [Bench], removed: [Bench], drop: Int) {
  span = Span.around(kept, removed)

  <svg
    class="curves"
    viewBox="0 0 530 140"
    role="img"
    aria-label="The flask's pH from {span.from} to {span.to} mL. It leaps at the end point."
  >
    for ph in [1, 7, 13] {
      <path class="rule" d="M{left} {ph_y(F64(ph))} H{right}"/>
      <text x={left - 6.0} y={ph_y(F64(ph)) + 4.0} text-anchor="end">"pH {ph}"</text>
    }
    for ml in span.ticks() {
      <text class="tick" x={span.x(ml * drops_per_ml)} y="132" text-anchor="middle">"{ml} mL"</text>
    }
    <g class="with-slip"><Curve benches={kept} span={span} drop={drop}/></g>
    <g class="without-slip"><Curve benches={removed} span={span} drop={drop}/></g>
  </svg>
}

view Curve(benches: [Bench], span: Span, drop: Int) {
  live points = benches
    .filter(bench => span.x(bench.titer()) >= left)
    .map(bench => "{span.x(bench.titer()).to_fixed(1)},{ph_y(bench.ph()).to_fixed(1)}")
    .join(" ")
  now = benches[min(drop, benches.size - 1)]

  <polyline points={@points}/>
  if span.x(now.titer()) >= left {
    <circle cx={span.x(now.titer())} cy={ph_y(now.ph())} r="4.5"/>
  }
}
