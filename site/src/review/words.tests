import ../rules/fixtures {
  careful_preparation, drips, finished_alone, one_row, sample_102, streams, wild_titration,
}
import ../rules/move { Move }
import ../rules/report { Answer }
import ../rules/sample { Sample }
import ../rules/titration { Titration }

fn said_of(slip: Slip, moves: [Move], answer: Answer = 0.0920) -> Text {
  said_of_titration(slip, Titration(sample_102, moves), answer)
}

fn said_of_titration(slip: Slip, titration: Titration, answer: Answer = 0.0920) -> Text {
  report = one_row(2.40, 25.40, answer)
  finding(slip, finished_alone(titration, report).debrief(), 0, titration.drop_by_drop())
}

test "the end point is described by how far off it was, and which way" {
  ready = careful_preparation(sample_102)
  expect said_of(:end_point, ready + drips(460)) == "You stopped on the first lasting pink."
  expect said_of(:end_point, ready + drips(461))
    == "You stopped 1 drop past the first lasting pink."
  expect said_of(:end_point, ready + drips(400))
    == "You stopped 60 drops short of the first lasting pink."
  blind = careful_preparation(sample_102, forgetting: :add_indicator)
  expect said_of(:end_point, blind + drips(600)) == "With no indicator, it could never turn pink."
}

test "rounding isn't called a mistake" {
  ready = careful_preparation(sample_102)
  expect said_of(:arithmetic, ready) == "It's right for your own readings."
  expect said_of(:arithmetic, ready, answer: 0.09203)
    == "It's right for your own readings, to three figures."
  expect said_of(:arithmetic, ready, answer: 0.0921) == "Your own readings give 0.0920 mol/L."
}

test "a trace of rinse water is owned up to, though it cost nothing" {
  wet_burette = careful_preparation(sample_102, forgetting: :rinse(:burette, :solution))
  refilled = [Move.fill] + streams(960) + wet_burette
  expect said_of(:burette_rinse, refilled) == "A trace of water got in, but cost nothing."

  wet_pipette = careful_preparation(sample_102, forgetting: :rinse(:pipette, :solution))
  remeasured = [Move.pipette_acid, :rinse(:flask, :water)] + wet_pipette
  expect said_of(:pipette_rinse, remeasured) == "A trace of water got in, but cost nothing."
}

test "someone who added the indicator too late isn't told that they ran past a pink" {
  blind = careful_preparation(sample_102, forgetting: :add_indicator)
  expect said_of(:end_point, blind + drips(600) + [:add_indicator])
    == "The indicator came too late. You were 140 drops over."
}

test "a wet funnel doesn't change how many drops were still to go" {
  funnel_left_in = careful_preparation(sample_102, forgetting: :remove_funnel)
  expect said_of(:end_point, funnel_left_in + drips(40))
    == "You stopped 420 drops short of the first lasting pink."
}

// What someone who stood by and counted the drops would say. They know nothing of replays or costs.
fn end_point_as_watched(titration: Titration) -> Text {
  var watched = Titration(titration.sample()), over = 0, short = 0, was_blind = false
  for move in titration.moves {
    if move is :drip | :stream and watched.bench.glass.at(:flask).spare_alkali() > 0 {
      over += 1
      if watched.bench.shade() == :colorless { was_blind = true }
    }

    watched.try_move(move)
  }

  if not watched.bench.has_indicator() { return "With no indicator, it could never turn pink." }
  if was_blind {
    return "The indicator came too late. You were {over.with_noun("drop", "drops")} over."
  }

  if over > 0 {
    return "You stopped {over.with_noun("drop", "drops")} past the first lasting pink."
  }

  while watched.bench.shade() == :colorless {
    watched.try_move(:drip)
    short += 1
  }

  if short == 0 { return "You stopped on the first lasting pink." }
  "You stopped {short.with_noun("drop", "drops")} short of the first lasting pink."
}

test "what's said of any titration is what happened at its bench" (
  sample: Sample,
  before: List<(Move, u8)>,
  after: List<(Move, u8)>,
  indicator_comes_last: Bool,
) {
  set_time_limit(120s)
  var titration = wild_titration(sample, before, after)
  if indicator_comes_last {
    titration = Titration(sample, titration.moves.sorted_by(move => move == :add_indicator))
  }

  prepared = Titration(sample, titration.preparing_moves()).bench
  (burette, flask) = (prepared.glass.at(:burette), prepared.glass.at(:flask))
  last_rinse = titration.moves.last_where(move => move is :rinse(:flask, _))
  extra_acid = if last_rinse == :rinse(:flask, :solution) { 10 } else { 0 }

  expect said_of_titration(:burette_rinse, titration).contains("full strength")
    == (burette.alkali == 5000 * burette.drops)
  expect said_of_titration(:pipette_rinse, titration).contains("full strength")
    == (flask.acid == (500 + extra_acid) * sample.acid_per_drop())
  expect said_of_titration(:flask_rinse, titration).contains("just the acid") == (extra_acid == 0)
  expect said_of_titration(:bubble, titration).contains("tip was full") == (prepared.bubble() == 0)
  expect said_of_titration(:end_point, titration) == end_point_as_watched(titration)
}
