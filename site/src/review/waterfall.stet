// A chart that walks from the true concentration to the student's answer, a slip at a time.
import icons { Icon }
import ../rules/bench { Bench }
import ../rules/debrief { Debrief }
import ../rules/slip { Slip }
import ../rules/units { Molarity }
import ./figures { signed_molarity, signed_percent }
import ./words { findings_of_run }

pub view Waterfall(debrief: Debrief, benches: [List<Bench>], shown: Slip, on.show: Slip) {
  <section class="waterfall">
    <h3 id="breakdown-heading" tabindex="-1">"Where the error came from"</h3>
    <p class="muted">
      "The bars lead from the truth, on the line, to your answer. Choose a row to look closer."
    </p>
    <div class="entry">
      <span></span>
      <span>
        <strong>"Whole drops"</strong><small>"The last drop passes neutral. That's no slip."</small>
      </span>
      <Cost debrief={debrief} from={debrief.truth()} cost={debrief.last_drop()} is_forgiven={true}/>
    </div>
    for slip in Slip.all {
      has_mark = debrief.earns_mark(slip)
      <button
        class="plain entry"
        data-slip={slip.name}
        aria-pressed={slip == shown}
        on.click={on.show(slip)}
      >
        <span
          class="mark"
          class.lost={not has_mark}
          role="img"
          aria-label={if has_mark { "Mark earned" } else { "Mark lost" }}
        >
          <Icon name={if has_mark { icons.check } else { icons.x }}/>
        </span>
        <span>
          <strong>{slip.title}</strong>
          for line in findings_of_run(slip, debrief, benches) {
            <small class="finding">{line}</small>
          }
        </span>
        <Cost
          debrief={debrief}
          from={debrief.result_without(slip)}
          cost={debrief.cost(slip)}
          is_forgiven={has_mark}
        />
      </button>
    }
    <div class="entry total">
      <span></span>
      <strong>"Your whole error"</strong>
      <Cost debrief={debrief} from={debrief.truth()} cost={debrief.error()} is_forgiven={false}/>
    </div>
    <small>
      "A step keeps its mark if it moved the titer by no more than one drop, which is 0.05 mL. A run with no indicator in the flask always loses the end point's mark. Arithmetic has to be right to three significant figures."
      if debrief.report.rows.size > 1 {
        " Each cost is the mean over the titrations that you chose, and a mark has to be kept in all of them."
      }
    </small>
  </section>
}

view Cost(debrief: Debrief, from: Molarity, cost: Molarity, is_forgiven: Bool) {
  axis = Axis.fitting(debrief)
  (start, end) = (axis.position(from), axis.position(from + cost))

  <svg viewBox="-1 0 102 10" preserveAspectRatio="none" aria-hidden="true">
    <path d="M{axis.position(debrief.truth())} 0 v10"/>
    <rect
      class.low={cost < 0.0}
      class.forgiven={is_forgiven}
      class.off-left={from + cost < axis.low}
      class.off-right={from + cost > axis.high}
      x={min(start, end)}
      width={(end - start).abs()}
      y="2.5"
      height="5"
    />
  </svg>
  <span class="cost" class.muted={cost == 0.0}>
    <b>{signed_percent(cost, debrief.truth())}</b>
    <small>{signed_molarity(cost)} <span class="wide-only">" mol/L"</span></small>
  </span>
}

data Axis { low: Molarity, high: Molarity }

// The axis spans at least a fiftieth of the truth, so that a good run's one stray drop doesn't fill
// it. A wild answer runs off its end, so that the other bars aren't squeezed to nothing.
fn Axis.fitting(debrief: Debrief) -> Axis {
  results = (Slip.all.map(slip => debrief.result_without(slip)) + [debrief.truth()]).sorted()
  (least, most) = (results[0], results[results.size - 1])
  span = max(most - least, debrief.truth().div(50, :down))
  answer = min(max(debrief.report.answer, least - span), most + span)
  low = min(least, answer)
  Axis { low, high: max(max(most, answer), low + span) }
}

// How far across the chart a result comes, in percent.
fn Axis.position(self, value: Molarity) -> F64 {
  100.0 * F64((value.clamp(@low, @high) - @low).units) / F64((@high - @low).units)
}
