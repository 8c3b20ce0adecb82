// Everything that a student's hands can do.
import json { Json }
import ./glassware { Place }
import ./liquid { Amount }
import ./sample { Bottle }

// `solution` is what each piece is going to hold, and `film` is the drops that cling after a rinse.
pub table Glass | place: Place | solution: Bottle | film: Amount {
  burette       | :burette     | :alkali          | 16
  pipette       | :pipette     | :acid            | 5
  flask         | :flask       | :acid            | 10
}

pub type Rinse = water | solution

// `begin` puts the flask under the tap in place of the waste beaker. `drip` and `stream` each let
// out a single drop, slowly or fast.
pub type Move =
  | rinse(Glass, Rinse)
  | fill
  | remove_funnel
  | pipette_acid
  | add_indicator
  | begin
  | drip
  | stream
  | swirl
  | wash_down

Glass is Json
Rinse is Json
Move is Json

pub table Refusal  | message: Str {
  under_way        | "The titration is under way, so it's too late for that."
  no_funnel        | "The funnel isn't in the burette."
  has_acid         | "The flask already has its acid. Rinse it if you want to start again."
  no_acid          | "Pipette the acid into the flask first."
  burette_low      | "Fill the burette first, to above its 10 mL mark."
  burette_empty    | "The burette has no alkali above its 50 mL mark."
  burette_full     | "The burette is already full."
  enough_indicator | "That's plenty of indicator."
  flask_full       | "The walls are clean, and the flask is full enough."
}
