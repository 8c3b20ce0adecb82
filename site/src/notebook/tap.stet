import icons { Icon }
import ../flow { Flow }
import ../session

pub view TapControls() {
  <div class="tap" role="group" aria-label="Tap">
    <button on.click={session.add_one_drop()}><Icon name={icons.droplet}/>"One drop"</button>
    for flow in [Flow.drip, :trickle, :stream] {
      is_running = session.flow == flow
      // The same button closes the tap, so that the hand needn't move when the pink comes.
      <button class.primary={is_running} on.click={session.toggle_tap(flow)}>
        if is_running { "Close tap" } else { {flow.title} }
      </button>
    }
  </div>
}
