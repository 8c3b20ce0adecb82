import ./rules/move { Move }

// How far the tap is open. While it's open, it makes its move again and again.
pub table Flow | title: Str | move: Move | drops_a_second: F64 | handle_angle: Int {
  closed       | "Closed"   | :drip      | 0.0                 | 0
  drip         | "Drip"     | :drip      | 2.5                 | 30
  trickle      | "Trickle"  | :drip      | 10.0                | 55
  stream       | "Stream"   | :stream    | 40.0                | 90
}
