// How the debrief writes its numbers.
import ../rules/mean { MeanMilliliters }
import ../rules/report { Report }
import ../rules/units { Milliliters, Molarity }

// Chemists would give four places, so the fifth only shows when it isn't zero.
pub fn molarity(value: Molarity) -> Text {
  text = value.text().replace("-", "−")
  text.strip_suffix("0") else text
}

// Likewise, a mean titer's third place only shows when it isn't zero.
pub fn mean_volume(mean: MeanMilliliters) -> Text {
  text = mean.text()
  text.strip_suffix("0") else text
}

pub fn signed_volume(value: Milliliters) -> Text { "{sign(value.units)}{value.abs()}" }

pub fn quoted_answer(report: Report) -> Text { report.quote else molarity(report.answer) }

pub fn signed_molarity(value: Molarity) -> Text { "{sign(value.units)}{molarity(value.abs())}" }

pub fn percent(part: Molarity, whole: Molarity) -> Text {
  share = 100.0 * F64(part.units.abs()) / F64(whole.units)
  "{share.to_fixed(if share < 100.0 { 2 } else { 0 }).with_commas()}%"
}

pub fn signed_percent(part: Molarity, whole: Molarity) -> Text {
  "{sign(part.units)}{percent(part, whole)}"
}

fn sign(units: Int) -> Text {
  if units > 0 { "+" } else if units < 0 { "−" } else { "" }
}

expect molarity(0.1) == "0.1000" and molarity(0.09384) == "0.09384"
expect signed_molarity(-0.0008) == "−0.0008" and signed_molarity(0.0) == "0.0000"
expect signed_percent(0.002, 0.08) == "+2.50%"
