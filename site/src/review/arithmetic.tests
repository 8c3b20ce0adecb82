// The mark for arithmetic, and the hint that comes with losing it.
import test_tabs { css }
import ../rules/runs { careful_series }
import ../rules/units { Molarity }
import ../shown { hints, marks }
import ../student { open_series }

with test_tabs

const rounding_hint = "That's close. You may have rounded too early, or too far."

test "an answer that's wrong by no more than 1% loses Arithmetic, with a hint about rounding" {
  (answer, has_hint, expected) = each(
    (Molarity(0.0953), false, "11 of 11, lost on Nothing"),
    (Molarity(0.0952), true, "10 of 11, lost on Arithmetic"),
    (Molarity(0.0954), true, "10 of 11, lost on Arithmetic"),
    (Molarity(0.0962), true, "10 of 11, lost on Arithmetic"),
    (Molarity(0.0963), false, "10 of 11, lost on Arithmetic"),
  )
  tab = open_series(careful_series([476, 477]), [1, 2], answer)
  expect hints(tab) == if has_hint { [rounding_hint] } else { [] }
  expect marks(tab) == expected
}

test "a close answer that another hint fits gets just that one" {
  tab = open_series(careful_series([490, 476, 477]), [2, 3], 0.0962)
  expect hints(tab)
    == ["It looks as if you averaged every titer. Use just the ones that you ticked."]
}

test "an answer keeps Arithmetic if it comes to the same three figures as 0.1004" {
  tab = open_series(careful_series([502, 502]), [1, 2], each(0.100, 0.1003, 0.1004))
  expect tab.has_text(css("[data-slip=arithmetic]"), "It's right for your own readings")
  expect hints(tab).is_empty() and marks(tab) == "10 of 11, lost on End point"
}

test "an answer that's near 0.1004, but comes to other figures, isn't called right" {
  tab = open_series(careful_series([502, 502]), [1, 2], each(0.0999, 0.1009, 0.101))
  expect tab.texts(css("[data-slip=arithmetic] .finding"))
    == ["Your own readings give 0.1004 mol/L."]
  expect hints(tab) == [rounding_hint] and marks(tab) == "9 of 11, lost on End point, Arithmetic"
}
