// Where the meniscus seems to be, which depends on where it's seen from.
import ./units { drops_per_ml }

// How far the eye is above the meniscus. Each step shifts a reading by a drop.
pub type EyeHeight = Int where -3 <= it <= 3

// The scale is on the glass in front of the meniscus, so from above it seems higher up the tube.
pub fn apparent_level(level: Int, eye: EyeHeight) -> Int { level - eye }

// Says what the lens shows, for someone who can't see it, and leaves the reading to them.
pub fn describe_level(level: Int) -> Text {
  line = max(level, 0) / drops_per_ml
  drops = (level - line * drops_per_ml).abs()
  divisions = if drops % 2 == 0 { "{drops / 2}" } else { "{drops / 2}.5" }
  side = if level < 0 { "above" } else { "below" }
  "The bottom of the meniscus is {divisions} small divisions {side} the {line} mL line"
}

expect describe_level(47) == "The bottom of the meniscus is 3.5 small divisions below the 2 mL line"
expect describe_level(-4) == "The bottom of the meniscus is 2 small divisions above the 0 mL line"
