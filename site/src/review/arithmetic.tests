// The mark for arithmetic, and the hint that comes with losing it.
import test_tabs { BrowserTab, css }
import ../rules/fixtures { careful_run }
import ../rules/units { Molarity }
import ../shown { hints, marks }
import ../student { hand_in, open_rightly_read, resume }

with test_tabs

const rounding_hint = "That's close. You may have rounded too early, or too far."

test "an answer that's wrong by no more than 1% loses Arithmetic, with a hint about rounding" {
  (answer, has_hint, expected) = each(
    (Molarity(0.0953), false, "11 of 11, lost on Nothing"),
    (Molarity(0.0952), true, "10 of 11, lost on Arithmetic"),
    (Molarity(0.0954), true, "10 of 11, lost on Arithmetic"),
    (Molarity(0.0962), true, "10 of 11, lost on Arithmetic"),
    (Molarity(0.0963), false, "10 of 11, lost on Arithmetic"),
  )
  tab = open_rightly_read(careful_run([476, 477]), [1, 2], answer)
  expect hints(tab) == if has_hint { [rounding_hint] } else { [] }
  expect marks(tab) == expected
}

test "a close answer that another hint fits gets just that one" {
  tab = open_rightly_read(careful_run([490, 476, 477]), [2, 3], 0.0962)
  expect hints(tab)
    == ["It looks as if you averaged every titer. Use just the ones that you ticked."]
}

test "an answer keeps Arithmetic if it comes to the same three figures as 0.1004" {
  tab = open_rightly_read(careful_run([502, 502]), [1, 2], each(0.100, 0.1003, 0.1004))
  expect tab.has_text(css("[data-slip=arithmetic]"), "It's right for your own readings")
  expect hints(tab).is_empty() and marks(tab) == "10 of 11, lost on End point"
}

test "an answer that's near 0.1004, but comes to other figures, isn't called right" {
  tab = open_rightly_read(careful_run([502, 502]), [1, 2], each(0.0999, 0.1009, 0.101))
  expect tab.texts(css("[data-slip=arithmetic] .finding"))
    == ["Your own readings give 0.1004 mol/L."]
  expect hints(tab) == [rounding_hint] and marks(tab) == "9 of 11, lost on End point, Arithmetic"
}

// That one titration gives 0.1004 mol/L.
fn answer_for_502_drops(answer: Str) -> BrowserTab {
  tab = resume(careful_run([502]), :calculate)
  hand_in(tab, answer)
  tab
}

test "an answer is rounded to five decimals before it's marked" {
  tab = answer_for_502_drops("0.099946")
  expect hints(tab).is_empty() and marks(tab) == "9 of 11, lost on End point, Agreement"
}

test "an answer that five decimals round to just short of a tie loses Arithmetic, with a hint" {
  tab = answer_for_502_drops("0.099944")
  expect hints(tab) == [rounding_hint]
  expect marks(tab) == "8 of 11, lost on End point, Arithmetic, Agreement"
}

test "99.9 isn't said to have the digits of 0.1004" {
  tab = answer_for_502_drops("99.9")
  expect hints(tab).is_empty() and marks(tab) == "8 of 11, lost on End point, Arithmetic, Agreement"
}
