// Whether an answer is right to three significant figures.
//
// The exact result is the fraction `total / count`. It and the answer are counted in the same unit,
// and nothing is ever rounded to a finer place than that.
import ./mean { Count, divide_half_up }

part three_figures/lemmas

// An answer passes if it's as near as rounding to three figures would leave it, and comes to the
// same three figures as the result. A tie may go either way, in the one or the other.
pub fn passes(answer: Int, total: Int, count: Count) -> Bool {
  proved require 0 <= answer < 10_000_000_000 and 0 < total < 10_000_000_000 * count
  claim never panics
  claim result == should_pass(answer, total, count)
  claim if is_rounded_correctly(answer, total, count) { result }

  if (answer * count - total).abs() * 2 > third_place_of(total / count) * count { return false }
  (right, given) = (round_both_ways(total, count), round_both_ways(answer, 1))
  proof rounding_keeps_the_figures(answer, total, count, right[0])
  right.has(given[0]) or right.has(given[1])
}

// Rounds to three figures with a tie going up, and with a tie going down.
fn round_both_ways(total: Int, count: Count) -> [Int; 2] {
  proved require 0 <= total < 10_000_000_000 * count
  claim never panics
  claim comes_to(result[0], total, count) and comes_to(result[1], total, count)
  claim every figures: Int {
    if comes_to(figures, total, count) { figures == result[0] or figures == result[1] }
  }

  place = third_place_of(total / count)
  proof three_figures_end_at_the_third_place(total, count)
  [divide_half_up(total, place * count) * place, -divide_half_up(-total, place * count) * place]
}

// What a number's third figure is worth.
table third_place_of(number: Int) -> Int {
  0..=999                   => 1
  1000..=9999               => 10
  10_000..=99_999           => 100
  100_000..=999_999         => 1000
  1_000_000..=9_999_999     => 10_000
  10_000_000..=99_999_999   => 100_000
  100_000_000..=999_999_999 => 1_000_000
  else                      => 10_000_000
}

// The rest of this file says the same thing another way, for the claims above.
const places = [1, 10, 100, 1000, 10_000, 100_000, 1_000_000, 10_000_000]

// Being near isn't enough, since 0.0999 is as near to 0.1004 as a rounding might be.
pub spec fn should_pass(answer: Int, total: Int, count: Int) -> Bool {
  is_near = any place in places {
    keeps_three_figures(place, total, count) and is_within_half(place, answer, total, count)
  }

  is_near and any figures: Int {
    comes_to(figures, answer, 1) and comes_to(figures, total, count)
  }
}

// Whether the answer is what a careful student would write: the result, to three figures or more.
pub spec fn is_rounded_correctly(answer: Int, total: Int, count: Int) -> Bool {
  any place in places {
    keeps_three_figures(place, total, count) and rounds_at(place, answer, total, count)
  }
}

// Whether the result comes to `figures` when it's rounded to three figures, and no more.
spec fn comes_to(figures: Int, total: Int, count: Int) -> Bool {
  any place in places {
    keeps_three_figures(place, total, count)
      and total < 1000 * place * count
      and rounds_at(place, figures, total, count)
  }
}

// Whether rounding at this place leaves three figures or more, or else as many as the unit allows.
spec fn keeps_three_figures(place: Int, total: Int, count: Int) -> Bool {
  place == 1 or total >= 100 * place * count
}

// Whether rounding the result at this place can give `rounded`. A tie may go either way.
spec fn rounds_at(place: Int, rounded: Int, total: Int, count: Int) -> Bool {
  rounded % place == 0 and is_within_half(place, rounded, total, count)
}

spec fn is_within_half(place: Int, number: Int, total: Int, count: Int) -> Bool {
  (number * count - total).abs() * 2 <= place * count
}
