// A magnified view of the meniscus, whose lowest point is at the origin.
import ../rules/bench { Bench, scale_length }
import ../rules/sight { EyeHeight, apparent_level, describe_level }
import ../rules/units { drops_per_ml }

pub const drop_height = 5.4

pub view Lens(bench: Bench, eye: EyeHeight = 0) {
  is_on_scale = bench.level() <= scale_length
  seen = if is_on_scale { apparent_level(bench.level(), eye) } else { 14 }

  <g
    class="lens"
    role="img"
    aria-label={if is_on_scale { describe_level(seen) } else { "The burette is empty" }}
  >
    <circle r="132" fill="#f3f8f8"/>
    <g clip-path="url(#inside-lens)">
      <rect x="-60" y="-140" width="120" height="280" fill="#fff"/>
      if is_on_scale {
        <path fill="#d3eaf6" d="M-60 -20 Q0 20 60 -20 V140 H-60 z"/>
        <path fill="#2f7fb0" d="M-60 -20 Q0 20 60 -20 v-3 Q0 13 -60 -23 z"/>
      }
      // There's a mark at every second drop.
      for mark in max(seen / 2 - 14, 0)..=min(seen / 2 + 14, scale_length / 2) {
        <Mark level={mark * 2} y={F64(mark * 2 - seen) * drop_height} eye={eye}/>
      }
      <path class="glass-edge" d="M-60 -140 V140 M60 -140 V140"/>
    </g>
    <circle class="rim" r="132"/>
  </g>
}

// A whole milliliter's mark goes right round the tube, so it opens into a ring unless the eye is
// level.
view Mark(level: Int, y: F64, eye: EyeHeight) {
  if level % drops_per_ml == 0 {
    <path class="far-side" d="M-60 {y} q60 {-3.0 * F64(eye) * drop_height} 120 0"/>
    <line class="whole" x1="-60" x2="60" y1={y} y2={y}/>
    <text x="50" y={y - 4.0}>"{level / drops_per_ml}"</text>
  } else {
    <line x1="-60" x2={if level % 10 == 0 { 24 } else { 4 }} y1={y} y2={y}/>
  }
}

// The student's eye, beside the lens, with its line of sight.
pub view Eye(height: EyeHeight) {
  <g class="eye" class.level={height == 0} style.rotate="{height * -7}deg">
    <path d="M64 0 H140" stroke-dasharray="3 4"/>
    <path d="M143 -12 Q156 -9 168 0 Q156 9 143 12 M148 -10 Q142 0 148 10"/>
    <ellipse cx="148" rx="2" ry="4" fill="currentColor"/>
  </g>
}
