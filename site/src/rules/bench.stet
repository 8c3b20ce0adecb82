// What each move does to the apparatus. No slip is scripted here: each one follows from where the
// drops go.
import ./color { Shade }
import ./glassware { Glassware, Place }
import ./liquid { Amount, Liquid, count_up }
import ./move { Glass, Move, Refusal, Rinse }
import ./sample { Sample, alkali_per_drop, indicator_per_drop }
import ./tally { Tally, fresh_tally, stays_sound }

// These are all in drops. The burette has 2 mL of bare tube between its last mark and its tap.
pub const scale_length = 1000
const drops_at_zero_mark = 1040
const drops_at_10_ml_mark = 840
pub const tip_capacity = 8
pub const aliquot = 500
const funnel_film = 5
const indicator_dose = 2
const most_indicator = 8
const rinse_dose = 100
const wash_dose = 40
const fullest_flask = 2400

// These count the drops through the tap from one event to the next.
const funnel_drips_every = 60
const stream_splashes_every = 80
const bubble_shrinks_every = 25

pub type Bench {
  pub readonly glass: Glassware,
  pub readonly has_funnel: Bool = false,
  pub readonly has_aliquot: Bool = false,
  // This is true from when a titration is poured away until the flask is rinsed.
  pub readonly has_leftover_film: Bool = false,
  // This is how much of the flask's acid came from its film and not the pipette, in nanomoles.
  unmeasured_acid: Amount = 0,
  // This is where the meniscus really was when the titration began, and none until then.
  pub readonly first_level: Int? = none,
  // This counts the drops through the tap, and starts again when the titration begins.
  pub readonly released: Amount = 0,
  // This is how much of the flask's alkali has landed since the last swirl, in nanomoles.
  pub readonly unswirled: Int = 0,
}
  claim @tally().is_sound()
  claim has_nothing_astray(@glass)
  claim @has_sound_flask()
  claim @has_funnel or @glass.drops(:funnel) == 0
  claim 0 <= @unswirled <= @glass.at(:flask).alkali

pub spec fn Bench.tally(self) -> Tally {
  Tally {
    ..fresh_tally(@glass.sample),
    burette: @glass.drops(:burette),
    burette_alkali: @glass.at(:burette).alkali,
    funnel: @glass.drops(:funnel),
    bubble: tip_capacity - @glass.drops(:tip),
    pipette_acid: @glass.at(:pipette).acid,
    has_aliquot: @has_aliquot,
    flask_acid: @glass.at(:flask).acid,
    unmeasured_acid: @unmeasured_acid,
    flask_alkali: @glass.at(:flask).alkali,
    splashes: @glass.drops(:wall),
    splashed_alkali: @glass.at(:wall).alkali,
    has_begun: @first_level is not none,
    first_level: @first_level else 0,
    released: @released,
  }
}

// Each place that feeds the flask holds only its own solution, and water.
spec fn has_nothing_astray(glass: Glassware) -> Bool {
  (burette, funnel, wall) = (glass.at(:burette), glass.at(:funnel), glass.at(:wall))
  burette.acid == 0
    and burette.indicator == 0
    and wall.acid == 0
    and wall.indicator == 0
    and funnel.acid == 0
    and funnel.indicator == 0
    and funnel.alkali == funnel.drops * alkali_per_drop
    and glass.at(:pipette) == Liquid { drops: 5, acid: glass.at(:pipette).acid }
}

// The flask is never dry, never stronger than the bottles, and never too full to pour a share of.
spec fn Bench.has_sound_flask(self) -> Bool {
  (flask, measured) = (@glass.at(:flask), if @has_aliquot { aliquot } else { 0 })

  // A splash lets a full flask be washed down once more.
  from_tap = if @first_level is none {
    0
  } else {
    (@released - @glass.drops(:wall)) * (1 + wash_dose)
  }

  most = fullest_flask + wash_dose + measured + flask.indicator / indicator_per_drop + from_tap
  Glass.flask.film + measured <= flask.drops <= most
    and flask.alkali <= flask.drops * alkali_per_drop
    and flask.indicator <= (most_indicator + indicator_dose) * indicator_per_drop
}

// The glassware comes straight from the wash, so it's wet with water.
pub fn Bench.new(sample: Sample) -> Bench {
  claim result.tally() == fresh_tally(sample)

  var glass = Glassware(sample)
  for piece in Glass.all { glass.draw(:water, piece.place, piece.film) }
  Bench { glass }
}

// The bench that a titration leaves for the next one. Nothing carries over but the glassware.
pub fn Bench.poured_away(self) -> Bench {
  spec flask = @glass.at(:flask)
  spec film = result.glass.at(:flask)
  claim never panics except [count_up]
  claim result.tally() == @tally().poured_away(film.acid, film.alkali)
  claim result.glass.sample == @glass.sample and result.glass.drawn == @glass.drawn

  // The wall is left bare, and the flask keeps ten drops of its own mixture.
  claim result.glass.at(:wall) == Liquid {} and film.drops == 10
  claim is_share_of_ten(film.acid, flask.acid, flask.drops)
    and is_share_of_ten(film.alkali, flask.alkali, flask.drops)
    and is_share_of_ten(film.indicator, flask.indicator, flask.drops)

  // A titration's film never holds as much as a drop of indicator.
  claim if @has_begun() { film.indicator < indicator_per_drop }

  claim result.has_funnel == @has_funnel and every place: Place {
    place is :flask | :wall | :waste or result.glass.at(place) == @glass.at(place)
  }

  var glass = @glass
  glass.drain(:wall)
  glass.drain(:flask, film: Glass.flask.film)
  proof ten_drops_keep_their_share(flask.acid, flask.drops, @glass.sample.acid_per_drop())
  proof ten_drops_keep_their_share(flask.alkali, flask.drops, alkali_per_drop)
  proof ten_drops_keep_their_share(flask.indicator, flask.drops, indicator_per_drop)
  Bench {
    glass,
    has_funnel: @has_funnel,
    has_leftover_film: true,
    unmeasured_acid: glass.at(:flask).acid,
  }
}

// Whether this is what ten of so many drops hold, rounded up.
spec fn is_share_of_ten(share: Int, amount: Int, drops: Int) -> Bool {
  (share - 1) * drops < amount * 10 <= share * drops
}

proof fn ten_drops_keep_their_share(amount: Int, drops: Int, most_per_drop: Int) {
  spec left = amount - amount * (drops - 10) / max(drops, 1)

  require drops >= 10 and 0 <= amount <= drops * most_per_drop

  claim is_share_of_ten(left, amount, drops) and left <= 10 * most_per_drop
}

// No hand can do this. It's for a replay, which needs the burette at the same level with no water.
pub fn Bench.with_pure_alkali(self) -> Bench {
  proved require not @has_begun()
  claim never panics except [count_up]
  claim result.glass.sample == @glass.sample
  claim result.tally() == Tally { ..@tally(), burette_alkali: 5000 * @tally().burette }

  var glass = @glass
  glass.drain(:burette)
  glass.draw(:alkali, :burette, @glass.drops(:burette))
  Bench { ..self, glass }
}

pub fn Bench.has_begun(self) -> Bool { @first_level is not none }

// How far the meniscus is below the zero mark, in drops.
pub fn Bench.level(self) -> Int { drops_at_zero_mark - @glass.drops(:burette) }

// How far the meniscus has fallen since the titration began, in drops.
pub fn Bench.titer(self) -> Int { @level() - (@first_level else @level()) }

// The air in the tip, in drops.
pub fn Bench.bubble(self) -> Int { tip_capacity - @glass.drops(:tip) }

pub fn Bench.has_indicator(self) -> Bool { color.has_indicator(@glass.at(:flask)) }

pub fn Bench.is_diluted(self, piece: Glass) -> Bool {
  held = @glass.at(piece.place)
  held != piece.solution.measure(held.drops, @glass.sample)
}

// Whether the pipette delivered all the acid that it should, whatever the flask's film held.
pub fn Bench.has_full_measure(self) -> Bool {
  claim result == (@has_aliquot and @tally().measured_acid() == @tally().full_measure())

  @glass.at(:flask).acid - @unmeasured_acid == aliquot * @glass.sample.acid_per_drop()
}

pub fn Bench.shade(self) -> Shade {
  spec flask = @glass.at(:flask)
  claim (result != :colorless)
    == (flask.indicator >= indicator_per_drop and flask.alkali > flask.acid)

  color.shade(@glass.at(:flask))
}

// How many drops of undiluted alkali the flask could take and stay colorless.
pub fn Bench.drops_to_neutral(self) -> Int {
  max(-@glass.at(:flask).spare_alkali(), 0) / alkali_per_drop
}

pub fn Bench.ph(self) -> F64 {
  claim never panics

  @glass.at(:flask).ph()
}

pub fn Bench.cloud_size(self) -> Int { color.cloud_size(@glass.at(:flask), @unswirled) }

// The tip's drops are counted, so that clearing a bubble can't make a burette too low to begin.
pub fn Bench.is_filled(self) -> Bool {
  @glass.drops(:burette) + @glass.drops(:tip) >= drops_at_10_ml_mark
}

pub fn Bench.refusal(self, move: Move) -> Refusal? {
  flask = @glass.at(:flask)
  match move {
    :rinse(_, _) | :fill | :pipette_acid | :begin if @has_begun() => :under_way
    :fill if @level() <= @fill_level() => :burette_full
    :remove_funnel if not @has_funnel => :no_funnel
    :pipette_acid if @has_aliquot => :has_acid
    :add_indicator if flask.indicator >= most_indicator * indicator_per_drop => :enough_indicator
    :begin if not @is_filled() => :burette_low
    :begin if not @has_aliquot => :no_acid
    :drip | :stream if @level() >= scale_length => :burette_empty
    :wash_down if flask.drops >= fullest_flask and @glass.drops(:wall) == 0 => :flask_full
    else => none
  }
}

spec fn above_tap(glass: Glassware) -> Int { glass.drops(:funnel) + glass.drops(:burette) }

spec fn below_tap(glass: Glassware) -> Int {
  glass.drops(:tip) + glass.drops(:wall) + glass.drops(:flask)
}

spec fn keeps_flask(earlier: Glassware, now: Glassware) -> Bool {
  (held, holds) = (earlier.at(:flask), now.at(:flask))
  holds.drops >= held.drops
    and holds.alkali >= held.alkali
    and holds.indicator >= held.indicator
    and holds.acid == held.acid
}

spec fn is_washed_down(earlier: Glassware, now: Glassware) -> Bool {
  (flask, wall, washed) = (earlier.at(:flask), earlier.at(:wall), now.at(:flask))
  now.at(:wall) == Liquid {}
    and washed.drops == flask.drops + wall.drops + wash_dose
    and washed.acid == flask.acid + wall.acid
    and washed.alkali == flask.alkali + wall.alkali
    and washed.indicator == flask.indicator + wall.indicator
    and every place: Place {
      place is :flask | :wall or now.at(place) == earlier.at(place)
    }
}

pub fn Bench.apply(edit self, move: Move) {
  claim never panics except [count_up]
  claim fails == (old @refusal(move) is not none)
  claim if fails { identical(self, old self) }
  claim @glass.sample == old @glass.sample

  // Each move pours just what the model says.
  claim @tally() == (old @tally()).moved(move)

  // The first level is noted as the titration begins, and never changes after that.
  claim if succeeds and move == :begin {
    not old @has_begun() and @first_level == old @level()
  } else {
    @first_level == old @first_level
  }

  // Working the tap, swirling or lifting things never brings in liquid from a bottle.
  claim if move is :drip | :stream | :swirl | :begin | :remove_funnel {
    @glass.drawn == old @glass.drawn
  }

  // Once the titration has begun, nothing leaves the flask, and no more acid gets in.
  claim if old @has_begun() { keeps_flask(old @glass, @glass) }

  // So no move can take back an end point.
  claim if old @has_begun() and old @shade() != :colorless { @shade() != :colorless }

  // Indicator only gets into the flask by being added.
  claim move == :add_indicator or @glass.at(:flask).indicator <= old @glass.at(:flask).indicator

  // Washing down puts all that was on the wall in the flask, adds only water, and touches nothing
  // else.
  claim if succeeds and move == :wash_down { is_washed_down(old @glass, @glass) }

  // During the titration, nothing goes to waste but what's on a funnel that's taken out.
  claim if old @has_begun() and move != :remove_funnel {
    @glass.at(:waste) == old @glass.at(:waste)
  }

  // Nothing goes back in a bottle, so the accounts can't be balanced by forgetting what was drawn.
  claim @glass.drawn.total() >= (old @glass.drawn).total()

  // The tap lets out exactly one drop, which during the titration is in the tip or the flask, or on
  // the flask's wall.
  claim if succeeds and move is :drip | :stream {
    above_tap(@glass) == above_tap(old @glass) - 1
      and (not @has_begun() or below_tap(@glass) == below_tap(old @glass) + 1)
  }

  if @refusal(move) is some(refusal) { fail refusal }
  match move {
    :rinse(glass, rinse) => @rinse(glass, rinse)
    :fill => @fill()
    :remove_funnel => @remove_funnel()
    :pipette_acid => @pipette_acid()
    :add_indicator => @glass.draw(:indicator, :flask, indicator_dose)
    :begin => (@first_level, @released) = (some(@level()), 0)
    :drip => @release_drop(is_fast: false)
    :stream => @release_drop(is_fast: true)
    :swirl => @unswirled = 0
    :wash_down => @wash_down()
  }
}

// A rinse is thorough, so only the last one leaves a film.
fn Bench.rinse(edit self, piece: Glass, rinse: Rinse) {
  proved require not @has_begun()
  claim never panics except [count_up]
  claim @tally() == (old @tally()).moved(:rinse(piece, rinse))

  proof stays_sound(@tally(), :rinse(piece, rinse))
  if piece == :burette {
    @remove_funnel()
    @glass.drain(:tip)
  }

  @glass.drain(piece.place)
  @glass.draw(if rinse == :water { :water } else { piece.solution }, piece.place, rinse_dose)
  @glass.drain(piece.place, film: piece.film)
  if piece == :flask {
    (@has_aliquot, @has_leftover_film, @unswirled) = (false, false, 0)
    @unmeasured_acid = @glass.at(:flask).acid
  }
}

// Nobody pours exactly to the zero mark, so there's always a first reading to take.
fn Bench.fill_level(self) -> Int { 6 + @glass.sample.number * 7 % 40 }

fn Bench.fill(edit self) {
  proved require not @has_begun() and @level() > @fill_level()
  claim never panics except [count_up]
  claim @tally() == (old @tally()).moved(:fill)

  proof stays_sound(@tally(), :fill)
  wanted = @level() - @fill_level()
  @has_funnel = true
  @glass.draw(:alkali, :funnel, wanted + funnel_film - @glass.drops(:funnel))
  @glass.transfer(:funnel, :burette, wanted)
}

fn Bench.remove_funnel(edit self) {
  claim never panics except [count_up]
  claim @tally() == (old @tally()).moved(:remove_funnel)

  @has_funnel = false
  @glass.drain(:funnel)
}

// A pipette is made to deliver 25.00 mL and keep its film, which mixes with what's drawn up.
fn Bench.pipette_acid(edit self) {
  proved require not @has_aliquot
  claim never panics except [count_up]
  claim @tally() == (old @tally()).moved(:pipette_acid)

  @glass.draw(:acid, :pipette, aliquot)
  @glass.transfer(:pipette, :flask, aliquot)
  @has_aliquot = true
}

fn Bench.release_drop(edit self, is_fast: Bool = false) {
  spec move = if is_fast { Move.stream } else { Move.drip }
  proved require @level() < scale_length
  claim never panics except [count_up]
  claim @tally() == (old @tally()).moved(move)
  claim keeps_flask(old @glass, @glass)

  proof stays_sound(@tally(), move)
  var drop_number: Amount = @released
  count_up(edit drop_number, 1)
  match @landing_place(drop_number, is_fast) {
    :flask => @unswirled += add_to_flask(edit @glass, :burette, 1)
    place => @glass.transfer(:burette, place, 1)
  }

  @released = drop_number
  if @released % funnel_drips_every == 0 and @glass.drops(:funnel) > 0 {
    @glass.transfer(:funnel, :burette, 1)
  }
}

// A stream sweeps the air out of the tip at once, while slow drops only wear it away.
fn Bench.landing_place(self, drop_number: Int, is_fast: Bool) -> Place {
  if @bubble() > 0 and (is_fast or drop_number % bubble_shrinks_every == 0) { return :tip }
  if not @has_begun() { return :waste }
  if is_fast and drop_number % stream_splashes_every == 0 { :wall } else { :flask }
}

fn Bench.wash_down(edit self) {
  proved require @refusal(:wash_down) is none
  claim never panics except [count_up]
  claim @tally() == (old @tally()).moved(:wash_down)
  claim keeps_flask(old @glass, @glass)

  proof stays_sound(@tally(), :wash_down)
  @glass.draw(:water, :wall, wash_dose)
  @unswirled += add_to_flask(edit @glass, :wall, @glass.drops(:wall))
}

// Returns the alkali that was in those drops.
fn add_to_flask(edit glass: Glassware, from: Place, drops: Amount) -> Int {
  require from != :flask and drops <= glass.drops(from)
  proved require drops == glass.drops(from) or glass.at(from).is_small()

  before = glass.at(:flask).alkali
  glass.transfer(from, :flask, drops)
  glass.at(:flask).alkali - before
}
