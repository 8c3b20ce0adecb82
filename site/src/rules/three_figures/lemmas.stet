// Lemmas that a correct rounding always has the right three figures.
part of three_figures

proof fn three_figures_end_at_the_third_place(total: Int, count: Count) {
  require 0 <= total < 10_000_000_000 * count
  claim every figures: Int {
    comes_to(figures, total, count)
      == rounds_at(third_place_of(total / count), figures, total, count)
  }
}

// A rounding to three figures is its own, and one to more comes to the result's three.
proof fn rounding_keeps_the_figures(answer: Int, total: Int, count: Count, figures: Int) {
  spec third = third_place_of(total / count)

  require 0 <= total < 10_000_000_000 * count and comes_to(figures, total, count)
  require 0 <= answer < 10_000_000_000

  claim if is_rounded_correctly(answer, total, count) {
    (comes_to(answer, total, count) and comes_to(answer, answer, 1)) or comes_to(figures, answer, 1)
  }

  three_figures_end_at_the_third_place(total, count)
  three_figures_end_at_the_third_place(answer, 1)
  prove every place in places {
    if place < third and rounds_at(place, answer, total, count) {
      is_within_half(third, figures, answer, 1) and 100 * third <= answer <= 1000 * third
    }
  } by {
    if place < third and rounds_at(place, answer, total, count) {
      stays_between_the_ties(place, third, answer, figures, total, count)
    }
  }
}

proof fn stays_between_the_ties(
  place: Int,
  third: Int,
  answer: Int,
  figures: Int,
  total: Int,
  count: Count,
) {
  require places.has(place) and places.has(third) and place < third
  require 100 * third * count <= total < 1000 * third * count
  require rounds_at(place, answer, total, count) and rounds_at(third, figures, total, count)
  claim is_within_half(third, figures, answer, 1) and 100 * third <= answer <= 1000 * third

  prove (figures - answer).abs() * 2 <= third + place
  prove (figures - answer) % place == 0 and third % (2 * place) == 0
  prove 200 * third - place <= 2 * answer <= 2000 * third + place
}
