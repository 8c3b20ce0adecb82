// The origin of these drawings is the middle of the vessel's base.
import ../rules/bench { Bench }
import ../rules/color { pinkness }
import ./shapes { flask_outline }

pub fn describe_flask(bench: Bench) -> Text {
  if bench.shade() != :colorless { return "The whole flask is {bench.shade().label}." }
  match bench.cloud_size() {
    0 => "The flask is colorless."
    1..=24 => "A small pink cloud hangs in the flask."
    else => "A large pink cloud hangs in the flask."
  }
}

// Small volumes are drawn deeper than they would be, so that their color is easy to judge.
fn depth_of(drops: Int) -> F64 { min(2.1 * F64(drops).sqrt(), 104.0) }

// How far a drop falls from the tip to the surface of whatever stands under it.
pub fn fall_height(bench: Bench) -> F64 {
  172.0 - depth_of(bench.glass.drops(if bench.has_begun() { :flask } else { :waste }))
}

fn tint(bench: Bench) -> F64 { F64(pinkness(bench.glass.at(:flask))) / 100.0 }

pub view Flask(bench: Bench) {
  depth = depth_of(bench.glass.drops(:flask))

  <path class="glass-back" d={flask_outline}/>
  <g clip-path="url(#inside-flask)">
    <g class="contents" style.translate="0 {-depth}px">
      <rect x="-100" width="200" height="200" fill="#e9f5fb"/>
      <rect class="tint" x="-100" width="200" height="200" opacity={tint(bench)}/>
      <g clip-path="url(#under-surface)">
        <g transform="translate(0 14) scale(1 0.8)"><Cloud bench={bench}/></g>
      </g>
      <path class="surface" d="M-100 0 h200"/>
    </g>
  </g>
  for i in 0..bench.glass.drops(:wall) {
    <ellipse
      class="bead splash"
      cx={if i % 2 == 0 { -15 } else { 15 }}
      cy={-114 - i * 4}
      rx="3"
      ry="4"
    />
  }
  <path class="glint" d="M-20 -98 L-62 -24"/>
  <path class="glass-edge" d={flask_outline}/>
}

// The flask from above, on its white tile.
pub view Swatch(bench: Bench) {
  <svg viewBox="-80 -80 160 160" aria-hidden="true">
    <rect x="-79" y="-79" width="158" height="158" rx="14" fill="#fff" stroke="#d5dfe3"/>
    <circle r="68" fill="#eef7fc"/>
    <circle class="tint" r="68" opacity={tint(bench)}/>
    <Cloud bench={bench}/>
    <circle class="glass-edge" r="68"/>
    <circle class="glass-edge" r="20" opacity="0.4"/>
  </svg>
}

// The less acid there is left, the longer the cloud takes to clear.
view Cloud(bench: Bench) {
  clearing_ms = 500 + 10_000 / (5 + bench.drops_to_neutral())
  size = bench.cloud_size()

  <circle
    class="cloud"
    r="68"
    fill="url(#pink-cloud)"
    style.scale="{(F64(size) / 100.0).sqrt()}"
    style.transition-duration="{if size == 0 { clearing_ms } else { 250 }}ms"
  />
}

pub view WasteBeaker(drops: Int) {
  outline = "M-50 -112 q8 4 8 12 V-8 q0 8 8 8 h68 q8 0 8 -8 V-112"
  depth = depth_of(drops)

  <path class="glass-back" d={outline}/>
  <rect class="liquid" x="-41" y={-depth} width="82" height={depth} rx="5"/>
  <path class="glass-edge" d={outline}/>
  <rect x="-28" y="-88" width="56" height="22" rx="2" fill="#f6ecc9"/>
  <text y="-72">"waste"</text>
}
