import test_tabs { BrowserTab, css }
import ../rules/entries { Entries }
import ../rules/fixtures { careful_run, careful_titration, drips, one_row, sample_102 }
import ../rules/sample { Sample }
import ../shown { cost, figure }
import ../student {
  click_each, hand_in, number_at, open_debrief, open_sloppy_debrief, read_lens, resume_with,
}

with test_tabs

test "each reading is drawn against the meniscus as it was then" {
  tab = open_sloppy_debrief()
  tab.click(css("[data-slip=first_reading]"))
  expect read_lens(tab, within: ".reading") == "2.00" and tab.is_visible("It was 2.00")
  expect number_at(tab, ".written line", "y1").is_near(-3.0 * drop_height, 0.01)

  tab.click(css("[data-slip=final_reading]"))
  expect read_lens(tab, within: ".reading") == "26.75" and tab.is_visible("You wrote 26.85")
  expect number_at(tab, ".written line", "y1").is_near(2.0 * drop_height, 0.01)
}

test "a wild misreading is pointed to, and costs one mark" {
  titration = careful_titration(sample_102, drips(460))
  tab = open_debrief(titration, one_row(12.40, 25.40, 0.0520))
  expect tab.texts(css(".written text")) == ["↓", "You wrote 12.40"]
  expect figure(tab, "Marks") == "9 of 11"
  expect tab.texts(css("h2")) == ["Your answer was 43.42% too low"]
}

test "the working starts from the student's readings, and names their blunder" {
  titration = careful_titration(Sample { number: 101 }, drips(447))
  tab = open_debrief(titration, one_row(2.00, 24.45, 0.0898))
  expect tab.texts(css(".working dd")) == [
    "24.45 − 2.00 = 22.45 mL",
    "22.45 mL × 0.1000 mol/L = 2.245 mmol",
    "2.245 mmol ÷ 2 = 1.1225 mmol",
    "1.1225 mmol ÷ 25.00 mL = 0.0449 mol/L",
    "0.0898 mol/L",
  ]
  expect tab.is_visible("It looks as if you used the wrong mole ratio. Check the equation.")
}

// The readings are 1.20 and 25.65 mL, which give 0.0978 mol/L.
fn open_answered(answer: Str) -> BrowserTab {
  tab = resume_with(careful_run([0]), :calculate, Entries { first: "1.20", final: "25.65" })
  hand_in(tab, answer)
  tab
}

// What the debrief has after "Your answer", and after "You wrote".
fn quotes(tab: BrowserTab) -> List<Text> {
  tab.click(css("[data-slip=arithmetic]"))
  tab.texts(css(".figures > :first-child dd, .working dd:last-child"))
}

test "a small answer is quoted with the digits that its hint is about" {
  tab = open_answered("0.0000978")
  expect quotes(tab) == ["0.0000978 mol/L", "0.0000978 mol/L"]
  expect tab.count(css("[data-slip=arithmetic] .lost")) == 1
  expect tab.is_visible("The digits are right, but the decimal point isn't. Check your mL and L.")

  tab.reload()
  if each(true, false) { tab.click("Debrief") } else { click_each(tab, ["Logbook", "Run 1"]) }
  expect quotes(tab) == ["0.0000978 mol/L", "0.0000978 mol/L"]
}

test "a long answer is quoted to six figures, and costed to five decimals" {
  tab = open_answered("0.097812345")
  expect quotes(tab) == ["0.0978123 mol/L", "0.0978123 mol/L"]
  expect tab.attribute(css("[data-slip=arithmetic] .mark"), "aria-label") == "Mark earned"
  expect cost(tab, :arithmetic) == "+0.00001 mol/L"
}

test "the longest quotes fit a phone" {
  tab = open_answered(each("0.00000000123456789", "1e-{"9".repeat(60)}"))
  tab.resize(360, 740)
  expect quotes(tab).size == 2 and not tab.overflows_horizontally(css("html"))
}

// What a person takes a quote to mean.
fn value_of(quote: Str) -> F64? {
  var text = quote.replace(" mol/L", "").replace(" × 10⁻", "e-")
  for digit, raised in "⁰ ¹ ² ³ ⁴ ⁵ ⁶ ⁷ ⁸ ⁹".words().list() {
    text = text.replace(raised, "{digit}")
  }

  text.to_float()
}

type Digits = Int where 0 <= it <= 999_999_999_999
type Zeros = Int where 0 <= it <= 15

test "an answer of any size is quoted to six figures, before a reload and after" (
  digits: Digits,
  zeros: Zeros,
  has_exponent: Bool,
) {
  set_time_limit(120s)
  places = "{digits}".size + zeros - if has_exponent { 3 } else { 0 }
  tab = open_answered(
    if has_exponent { "{digits}e{-places}" } else { "0.{digits.zero_pad(places)}" }
  )

  sixth_figure = 10.pow(max("{digits}".size - 6, 0))
  rounded = F64.from_decimal((digits + sixth_figure / 2) / sixth_figure * sixth_figure, -places)
  shown = quotes(tab)
  expect shown.filter_map(quote => value_of(quote)) == [rounded, rounded]

  tab.reload()
  click_each(tab, ["Logbook", "Run 1"])
  expect quotes(tab) == shown
}
