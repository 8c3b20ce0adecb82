// Plays a titration with one slip and without it, side by side.
import icons { Icon }
import ../flow { Flow }
import ../rules/bench { Bench }
import ../rules/mean { concentration_from }
import ../rules/replay
import ../rules/slip { Slip }
import ../rules/titration { Titration }
import ../rules/units { volume_of }
import ../scene/burette { Burette }
import ../scene/flask { Flask }
import ../scene/lens { Lens }
import ./curves { Curves }
import ./figures { molarity }

pub view Player(titration: Titration, slip: Slip) {
  live kept = replay.keeping(titration, slip).drop_by_drop()
  live removed = replay.without(titration, slip).drop_by_drop()
  live last_drop = max(@kept.size, @removed.size) - 1
  var drop = 0

  // This hurries through the first milliliters, and slows down for the drops that matter.
  action play() {
    restart if running

    if @drop == @last_drop { @drop = 0 }
    while @drop < @last_drop {
      left = @last_drop - @drop
      await sleep(if left < 20 { 100ms } else { 40ms })
      @drop += 1 + left / 30
    }
  }

  task play_on_arrival {
    if Window.matches_media("(prefers-reduced-motion: reduce)") {
      @drop = @last_drop
    } else {
      play()
    }
  }

  fn seek(wanted: Int) {
    play.stop()
    @drop = wanted.clamp(0, @last_drop)
  }

  <div class="sides">
    <Side
      name="kept"
      title={if slip == :end_point { "As you did it" } else { "With this left as it was" }}
      benches={@kept}
      drop={@drop}
    />
    <Side name="removed" title="With this done right" benches={@removed} drop={@drop}/>
  </div>
  <Curves kept={@kept} removed={@removed} drop={@drop}/>
  <div class="transport">
    <button on.click={if play.running { play.stop() } else { play() }}>
      <Icon name={if play.running { icons.pause } else { icons.play }}/>
      if play.running { "Pause" } else { "Play" }
    </button>
    <input
      type="range"
      aria-label="Drops through the tap"
      min="0"
      max={@last_drop}
      value={@drop}
      on.input={seek(value)}
    />
  </div>
  if slip != :end_point {
    <small class="muted">
      "Both sides have the slips below this one put right, so they differ by this alone."
    </small>
  }
}

view Side(name: Literal, title: Str, benches: [Bench], drop: Int) {
  has_ended = drop >= benches.size - 1
  bench = benches[min(drop, benches.size - 1)]
  titer = volume_of(bench.titer())

  <figure class={name}>
    <h4>{title}</h4>
    <svg viewBox="0 0 500 440" role="img" aria-label="The flask is {bench.shade().label}">
      <rect y="412" width="500" height="28" fill="#46606b"/>
      <rect x="20" y="418" width="176" height="10" rx="3" fill="#fff"/>
      <g transform="translate(108 422)"><Flask bench={bench}/></g>
      <g transform="translate(108 252) scale(0.88)">
        <Burette
          bench={bench}
          height={105.0}
          flow={if has_ended { Flow.closed } else { :trickle }}
        />
      </g>
      <g transform="translate(335 172) scale(1.1)"><Lens bench={bench}/></g>
      <text class="readings" x="340" y="376">
        "{volume_of(benches[0].level())} → {volume_of(bench.level())}"
      </text>
    </svg>
    <figcaption>
      <b>"{titer} mL"</b>
      if has_ended {
        " gives {molarity(concentration_from(titer, bench.glass.sample.acid()))} mol/L"
      } else {
        " so far"
      }
    </figcaption>
  </figure>
}
