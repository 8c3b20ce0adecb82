// Every place where liquid can be, and the only ways in which it can move between them.
import ./liquid { Amount, Liquid, count_up, pour }
import ./sample { Bottle, Sample, alkali_per_drop, indicator_per_drop }

pub table Place | title: Str {
  burette       | "Burette"
  tip           | "Burette's tip"
  funnel        | "Funnel"
  pipette       | "Pipette"
  flask         | "Flask"
  wall          | "Flask's wall"
  waste         | "Waste"
}

// The drops that have been taken from each bottle.
pub data Drawn { water: Amount = 0, alkali: Amount = 0, acid: Amount = 0, indicator: Amount = 0 }

pub spec fn Drawn.total(self) -> Int { @water + @alkali + @acid + @indicator }

pub type Glassware { pub readonly sample: Sample, pub readonly drawn: Drawn, held: [Liquid; 7] }
  // Every drop that has left a bottle is in one of the places, and no other drop is.
  claim @held.sum(it => it.drops) == @drawn.total()
  // The same goes for everything that was dissolved in those drops.
  claim @held.sum(it => it.acid) == @drawn.acid * @sample.acid_per_drop()
  claim @held.sum(it => it.alkali) == @drawn.alkali * alkali_per_drop
  claim @held.sum(it => it.indicator) == @drawn.indicator * indicator_per_drop

pub fn Glassware.new(sample: Sample) -> Glassware {
  Glassware { sample, drawn: Drawn {}, held: [Liquid {}; 7] }
}

pub fn Glassware.at(self, place: Place) -> Liquid { @held[Int(place)] }

pub fn Glassware.drops(self, place: Place) -> Amount { @at(place).drops }

pub fn Glassware.draw(edit self, bottle: Bottle, to: Place, drops: Amount) {
  proved require drops <= 10_000
  claim never panics except [count_up]
  claim @drops(to) == old @drops(to) + drops
  claim every other: Place { other == to or @at(other) == (old self).at(other) }

  @held[Int(to)].add(bottle.measure(drops, @sample))
  match bottle {
    :water => count_up(edit @drawn.water, drops)
    :alkali => count_up(edit @drawn.alkali, drops)
    :acid => count_up(edit @drawn.acid, drops)
    :indicator => count_up(edit @drawn.indicator, drops)
  }
}

pub fn Glassware.transfer(edit self, from: Place, to: Place, drops: Amount) {
  require from != to and drops <= @drops(from)
  proved require drops == @drops(from) or @at(from).is_small()
  claim never panics except [count_up]
  claim @drops(from) == old @drops(from) - drops and @drops(to) == old @drops(to) + drops
  claim every other: Place {
    other == from or other == to or @at(other) == (old self).at(other)
  }

  claim @drawn == old @drawn

  // Undiluted alkali is poured at its full strength.
  claim if old @at(from).alkali == old @drops(from) * alkali_per_drop {
    @at(from).alkali == @drops(from) * alkali_per_drop
      and @at(to).alkali == old @at(to).alkali + drops * alkali_per_drop
  }

  var source = @at(from), target = @at(to)
  pour(edit source, edit target, drops)
  @held[Int(from)] = source
  @held[Int(to)] = target
}

// Tips a place out into the waste, apart from the film that clings to the glass.
pub fn Glassware.drain(edit self, place: Place, film: Amount = 0) {
  proved require place != :waste and (film == 0 or @at(place).is_small())

  @transfer(place, :waste, max(@drops(place) - film, 0))
}
