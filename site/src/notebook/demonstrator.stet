import storage
import ../rules/advice { advise }
import ../session

live is_listening = storage.slot("demonstrator", false)

fn next_words() -> Text {
  next = advise(session.run.bench)
  match session.step {
    :prepare if session.flow != :closed and session.run.bench.bubble() == 0 =>
      "The tip is full, so close the tap."
    :first_reading if next != :read => "Go back a step first. {next.words}"
    :final_reading if next is not :stop | :overshot =>
      "The whole flask isn't pink yet. Go back to the tap."
    :calculate => "Subtract your readings to get the titer. Multiply by 0.1000, divide by the number of NaOH in the equation, and divide by 25.00."
    else => next.words
  }
}

pub view Demonstrator() {
  <aside class.listening={@is_listening.value}>
    <label>
      <input
        type="checkbox"
        role="switch"
        checked={@is_listening.value}
        on.change={@is_listening.set(checked)}
      />
      "Talk me through it"
    </label>
    <p class="advice" role="status">
      if @is_listening.value { {next_words()} }
    </p>
  </aside>
}
