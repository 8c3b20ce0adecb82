// A closer look at what was written down: the readings, and the arithmetic.
import ../rules/bench { Bench }
import ../rules/debrief { Debrief }
import ../rules/hint { hint_for }
import ../rules/units { Milliliters, volume_of }
import ../scene/lens { Lens, drop_height }
import ./figures { mean_volume, molarity, quoted_answer }

const lens_reach = 118.0

pub view ReadingReview(bench: Bench, written: Milliliters) {
  actual = volume_of(bench.level())
  written_y = drop_height * F64((written - actual).units) / F64(volume_of(1).units)
  label_y = written_y.clamp(-lens_reach, lens_reach)

  <svg
    class="reading"
    viewBox="-270 -150 540 300"
    role="img"
    aria-label="It was {actual} mL, and you wrote {written} mL"
  >
    <Lens bench={bench}/>
    <g class="actual">
      <path d="M0 0 H146"/>
      <text x="152" y="5">"It was {actual}"</text>
    </g>
    <g class="written">
      if label_y == written_y {
        <line x1="-140" x2="0" y1={written_y} y2={written_y}/>
      } else {
        <text x="-134" y={label_y + 5.0}>
          if written_y < 0.0 { "↑" } else { "↓" }
        </text>
      }
      <text x="-144" y={label_y + 5.0} text-anchor="end">"You wrote {written}"</text>
    </g>
  </svg>
}

pub view Working(debrief: Debrief) {
  (report, acid) = (debrief.report, debrief.sample.acid())
  (chosen, mean) = (report.chosen(), report.mean_titer().volume())
  places = if mean.units % 10 == 0 { 3 } else { 4 }
  alkali = F64(mean.units) / 10_000.0
  acid_found = (alkali / F64(acid.protons)).to_fixed(places + acid.protons - 1)

  <dl class="working">
    for at in debrief.chosen_positions() {
      row = debrief.outcome(at).row
      <dt>
        if report.rows.size == 1 { "Titer" } else { "Titer {at + 1}" }
      </dt>
      <dd>"{row.final} − {row.first} = {row.titer()} mL"</dd>
    }
    if chosen.size > 1 {
      titers = chosen.map(row => row.titer().text()).join(" + ")
      <dt>"Mean titer"</dt>
      <dd>"({titers}) ÷ {chosen.size} = {mean_volume(mean)} mL"</dd>
    }
    <dt>"NaOH"</dt>
    <dd>"{mean_volume(mean)} mL × 0.1000 mol/L = {alkali.to_fixed(places)} mmol"</dd>
    <dt>{acid.formula}</dt>
    <dd>"{alkali.to_fixed(places)} mmol ÷ {acid.protons} = {acid_found} mmol"</dd>
    <dt>"Concentration"</dt>
    <dd>"{acid_found} mmol ÷ 25.00 mL = {molarity(report.own_result(acid))} mol/L"</dd>
    <dt>"You wrote"</dt>
    <dd>"{quoted_answer(report)} mol/L"</dd>
  </dl>
  if hint_for(report, acid) is some(hint) { <p class="alert warning">{hint.words()}</p> }
}
