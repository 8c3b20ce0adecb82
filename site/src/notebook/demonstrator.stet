import storage
import ../rules/advice { Advice, advise, roughly }
import ../rules/agreement { widest_agreement }
import ../rules/units { Milliliters, volume_of }
import ../session

live is_listening = storage.slot("demonstrator", false)

// A rough titer that's further out than this would mislead.
const roughest_guide: Milliliters = 3.00

fn next_words() -> Text {
  careful = advise(session.titration.bench)
  next = if session.is_repeat { careful } else { roughly(careful) }
  match session.step {
    :prepare if session.flow != :closed and session.titration.bench.bubble() == 0 =>
      "The tip is full, so close the tap."
    :first_reading if next != :read => "Go back a step first. {next.words}"
    :titrate if next is :stream | :trickle => by_the_rough_titer(next)
    :final_reading if careful is not :stop | :overshot =>
      "The whole flask isn't pink yet. Go back to the tap."
    :calculate => "{how_to_get_the_titer()} Multiply by 0.1000, divide by the number of NaOH in the equation, and divide by 25.00."
    else => next.words
  }
}

fn by_the_rough_titer(next: Advice) -> Text {
  (rough, bench) = (session.results[0].titer(), session.titration.bench)
  if (rough - volume_of(bench.titer() + bench.drops_to_neutral())).abs() > roughest_guide {
    "Your rough titer is too far out to go by. {next.words}"
  } else if next == :stream {
    "Your rough titer was {rough} mL. Let it stream, and slow down a few mL short of that."
  } else {
    "You're nearing your rough titer of {rough} mL. Go on at a trickle, and keep swirling."
  }
}

fn how_to_get_the_titer() -> Text {
  if not session.is_repeat {
    "One titer can't be checked, so titrate again. To use just this one, subtract your readings."
  } else if session.run.can_repeat() {
    "Titrate again until two careful titers agree within {widest_agreement} mL. Tick those, and take their mean."
  } else {
    "Tick the careful titers that agree best, and take their mean."
  }
}

pub view Demonstrator() {
  <aside class.listening={@is_listening.value}>
    <label>
      <input
        type="checkbox"
        role="switch"
        checked={@is_listening.value}
        on.change={@is_listening.set(checked)}
      />
      "Talk me through it"
    </label>
    <p class="advice" role="status">
      if @is_listening.value { {next_words()} }
    </p>
  </aside>
}
