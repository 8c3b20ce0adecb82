// The things that can go wrong, in the order in which a student comes to them.
pub table Slip  | title: Str {
  burette_rinse | "Burette rinse"
  pipette_rinse | "Pipette rinse"
  flask_rinse   | "Flask rinse"
  bubble        | "Air in the tip"
  funnel        | "Funnel"
  splashes      | "Splashes"
  end_point     | "End point"
  first_reading | "First reading"
  final_reading | "Final reading"
  arithmetic    | "Arithmetic"
}

// Whether this is a matter of handling the glassware, as opposed to what was written down.
pub fn Slip.is_handling(self) -> Bool { Int(self) <= Int(Slip.end_point) }

pub fn Slip.next(self) -> Slip? { Slip.all.get(Int(self) + 1) }
