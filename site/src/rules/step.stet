import json { Json }

pub table Step  | title: Str   | heading: Str {
  prepare       | "Prepare"    | "Prepare the glassware"
  first_reading | "Read"       | "Take the first reading"
  titrate       | "Titrate"    | "Add alkali until it turns pink"
  final_reading | "Read again" | "Take the final reading"
  calculate     | "Calculate"  | "Work out the concentration"
}

Step is Json
