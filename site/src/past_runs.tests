import json
import test_tabs { BrowserTab, css, open_tab }
import ./rules/entries { Entries }
import ./rules/example { example_run }
import ./rules/fixtures { careful_run, rightly_read, run_of }
import ./rules/move { Move }
import ./rules/sample { Sample }
import ./shown { figure, logbook_column, logbook_rows }
import ./student {
  click_each, hand_in, open_rightly_read, open_sample, prepare_carefully, resume_with, run_tap,
  take_reading,
}

with test_tabs

// This stops after 4.00 mL, which works out to 0.0160 mol/L.
fn hand_in_short_run(tab: BrowserTab, answer: Str) {
  prepare_carefully(tab)
  take_reading(tab, "First reading")
  run_tap(tab, "Trickle", 8s)
  take_reading(tab, "Final reading")
  hand_in(tab, answer)
}

test "runs are listed newest first, outlast a reload, and open their own debriefs" {
  tab = open_sample(102)
  hand_in_short_run(tab, "0.0160")
  tab.click("Back to the bench")
  hand_in_short_run(tab, "0.0919")
  expect tab.texts(css("h2")) == ["Your answer was exactly right"]

  tab.reload()
  tab.click("Logbook")
  expect logbook_rows(tab) == [
    "Run 2 | 102 | 4.00 | 1 of 1 | Can't be checked | 0.00% | 8 | End point, Arithmetic, Agreement",
    "Run 1 | 102 | 4.00 | 1 of 1 | Can't be checked | −82.59% | 9 | End point, Agreement",
  ]
  tab.click("Run 1")
  expect tab.texts(css("h2")) == ["Your answer was 82.59% too low"]
}

test "a run of several titrations is one entry, with its mean, its choice and its agreement" {
  tab = open_rightly_read(careful_run([490, 476, 477]), [2, 3], 0.0953)
  tab.click("Logbook")
  expect logbook_rows(tab) == ["Run 1 | 345 | 23.825 | 2 of 3 | Yes | +0.32% | 11 | Nothing"]

  other = open_rightly_read(careful_run([490, 476, 477]), [1, 2, 3], 0.0962)
  other.click("Logbook")
  expect logbook_rows(other)
    == ["Run 1 | 345 | 24.05 | 3 of 3 | No | +1.26% | 9 | End point, Agreement"]
}

test "a sorted logbook's rows open their own debriefs" {
  tab = open_tab("/")
  runs: List<Logged> = [
    Logged { number: 3, finished: rightly_read(careful_run([476]), [1], 0.0952) },
    Logged { number: 2, finished: rightly_read(careful_run([476, 477]), [1, 2], 0.0953) },
    Logged { number: 1, finished: rightly_read(careful_run([476, 479]), [1, 2], 0.0955) },
  ]

  tab.store(:local, "logbook", json.encode(runs))
  click_each(tab, ["Logbook", "Marks"])
  expect listed(tab) == ["Run 1", "Run 3", "Run 2"]
  tab.click(css("tbody tr:first-child button"))
  expect tab.has_text(css(".subject"), "Run 1") and figure(tab, "Marks") == "9 of 11"
}

test "an empty logbook says how to fill it" {
  tab = open_sample(102)
  tab.click("Logbook")
  expect tab.is_visible("Hand in a run at the bench, and it will be here.")
  expect tab.has_text(css("hgroup"), "until two titers agree to within 0.10 mL.")
}

test "two tabs share the logbook, and each keeps its own debrief open" {
  (one, other) = (open_sample(102), open_sample(103))
  hand_in_short_run(one, "0.0160")
  hand_in_short_run(other, "0.0160")
  expect one.texts(css(".subject")) == ["Run 1 · Sample 102, hydrochloric acid"]
  expect other.texts(css(".subject")) == ["Run 2 · Sample 103, nitric acid"]
  one.click("Logbook")
  expect one.texts(css("tbody button")) == ["Run 2", "Run 1"]
}

test "a debrief that's opened after a reload stays open when another tab hands in" {
  (one, other) = (open_sample(102), open_sample(103))
  hand_in_short_run(one, "0.0160")
  one.reload()
  one.click("Debrief")
  hand_in_short_run(other, "0.0160")
  expect one.texts(css(".subject")) == ["Run 1 · Sample 102, hydrochloric acid"]
}

fn store_runs(tab: BrowserTab, numbers: [Int]) {
  runs = numbers.map(number => Logged { number, finished: example_run() })
  tab.store(:local, "logbook", json.encode(runs))
}

type Way = by_handing_in | from_the_list | by_its_tab | as_the_example

test "however a debrief was opened, nothing that's done to the logbook elsewhere changes it" {
  set_time_limit(120s)
  (tab, way) = (open_sample(102), each(Way.all))
  if way != :as_the_example { store_runs(tab, [2, 1]) }
  match way {
    :by_handing_in => hand_in_short_run(tab, "0.0160")
    :from_the_list => click_each(tab, ["Logbook", "Run 1"])
    :by_its_tab | :as_the_example => tab.click("Debrief")
  }

  shown = tab.texts(css(".subject, .figures dd"))
  store_runs(tab, [4, 3, 2, 1][..each(0, 1, 4)])
  expect tab.texts(css(".subject, .figures dd")) == shown and shown.size == 4
}

test "a run that can't be saved still gets its debrief" {
  tab = open_sample(102)
  tab.set_storage_full(true)
  hand_in_short_run(tab, "0.0160")
  expect tab.texts(css("h2")) == ["Your answer was 82.59% too low"]
}

test "a full logbook lets go of its oldest run" {
  set_time_limit(120s)
  tab = open_sample(102)
  full = List.filled_by(25, i => Logged { number: 25 - i, finished: example_run() })
  tab.store(:local, "logbook", json.encode(full))
  hand_in_short_run(tab, "0.0160")
  tab.click("Logbook")
  expect tab.texts(css("tbody button")) == List.filled_by(25, i => "Run {26 - i}")
}

fn listed(tab: BrowserTab) -> List<Text> { tab.texts(css("tbody button")) }

fn warnings(tab: BrowserTab) -> List<Text> { tab.texts(css(".desk .warning")) }

test "an entry that has lost its number doesn't take the others with it" {
  tab = open_sample(345)
  store_runs(tab, [3, 2, 1])
  saved = tab.stored(:local, "logbook") else panic("three runs were just stored")
  tab.store(:local, "logbook", saved.replace(`"number":2,`, ""))
  tab.reload()
  for run in ["Run 3", "Run 1"] {
    click_each(tab, ["Logbook", run])
    expect tab.has_text(css(".subject"), run)
  }

  tab.click("Logbook")
  expect listed(tab) == ["Run 3", "Run 1"] and warnings(tab) == ["1 saved run couldn't be read."]

  tab.click("Bench")
  hand_in_short_run(tab, "0.0160")
  tab.click("Logbook")
  expect listed(tab) == ["Run 4", "Run 3", "Run 1"] and warnings(tab).is_empty()
}

test "a logbook that isn't a list says that it's damaged, and the next run starts a new one" {
  tab = open_sample(345)
  tab.store(:local, "logbook", each("oops", "", "null", `{}`, `[{"number":1`))
  tab.reload()
  tab.click("Logbook")
  expect warnings(tab) == [
    "Your logbook is damaged, and can't be read. The next run that you hand in will start a new one.",
  ]

  tab.click("Bench")
  hand_in_short_run(tab, "0.0160")
  tab.reload()
  tab.click("Logbook")
  expect listed(tab) == ["Run 1"] and warnings(tab).is_empty()
}

// Each of these spoils an entry, by replacing some of its text.
table Damage      | from: Str             | to: Str {
  no_number       | `{"number":?,`        | `{`
  number_in_words | `?`                   | `"two"`
  two_numbers     | `?`                   | `?,"number":9`
  no_attempt      | `"attempt"`           | `"tempt"`
  no_such_sample  | `"sample":{"number":` | `"sample":{"number":9`
  no_such_move    | `"fill"`              | `"spill"`
  never_begun     | `"begin"`             | `"swirl"`
  lost_readings   | `"moves"`             | `"earlier":[["fill","pipette_acid","begin"]],"moves"`
  none_chosen     | `"answer"`            | `"is_chosen":false,"answer"`
  upside_down     | `2.00`                | `9.00`
  null_answer     | `0.004`               | `null`
}

type RunNumber = Int where 1 <= it <= 9
type Stored = readable(RunNumber) | damaged(RunNumber, Damage) | null | bare_number
type Shelf = List<Stored> where it.size <= 6

fn entry_text(stored: Stored, sample: Int) -> Text {
  whole = `{"number":?,"attempt":{"sample":{"number":`
    + "{sample}"
    + `},"moves":["fill","pipette_acid","begin"],`
    + `"report":{"first":2.00,"final":3.00,"answer":0.004}}}`
  match stored {
    :readable(number) => whole.replace("?", "{number}")
    :damaged(number, damage) => whole.replace(damage.from, damage.to).replace("?", "{number}")
    :null => "null"
    :bare_number => "7"
  }
}

// Each entry's sample is 100 plus its position. A run of sample 999 is ready to be handed in.
fn open_logbook_of(entries: [Stored]) -> BrowserTab {
  texts = List.filled_by(entries.size, at => entry_text(entries[at], 100 + at))
  ready = run_of(Sample { number: 999 }, [[Move.fill, :pipette_acid, :begin]])
  tab = resume_with(ready, :calculate, Entries { first: "2", final: "3", answer: "4" })
  tab.store(:local, "logbook", "[{texts.join(",")}]")
  tab.reload()
  tab.click("Logbook")
  tab
}

fn runs_and_samples(tab: BrowserTab) -> List<Text> {
  if listed(tab).is_empty() { return [] }
  (runs, samples) = (logbook_column(tab, "Run"), logbook_column(tab, "Sample"))
  List.filled_by(runs.size, at => "{runs[at]} · Sample {samples[at]}")
}

test "whatever is damaged or misnumbered, each readable run is listed, opens and is kept" (
  entries: Shelf,
  pick: u8,
) {
  set_time_limit(120s)
  var readable = List<Text>(), highest = 0
  for at, stored in entries {
    :readable(number) = stored else continue
    readable.push("Run {number} · Sample {100 + at}")
    highest = max(highest, number)
  }

  tab = open_logbook_of(entries)
  expect runs_and_samples(tab) == readable
  damaged = entries.size - readable.size
  expect warnings(tab).join("")
    == if damaged == 0 {
      ""
    } else {
      "{damaged.with_noun("saved run", "saved runs")} couldn't be read."
    }

  if not readable.is_empty() {
    row = pick % readable.size
    tab.click(css("tbody tr:nth-child({row + 1}) button"))
    expect tab.has_text(css(".subject"), readable[row])
  }

  click_each(tab, ["Bench", "Hand it in"])
  tab.reload()
  tab.click("Logbook")
  expect runs_and_samples(tab) == ["Run {highest + 1} · Sample 999"] + readable
}

test "a damaged entry doesn't use up one of a full logbook's places" {
  set_time_limit(120s)
  tab = open_logbook_of([Stored.null] + List.filled(23, Stored.readable(2)) + [:readable(1)])
  click_each(tab, ["Bench", "Hand it in", "Logbook"])
  expect listed(tab).size == 25 and listed(tab).last() == "Run 1"
}

test "a hand-in that can't be saved leaves the count of damaged entries as it was" {
  tab = open_logbook_of([Stored.null, :readable(1)])
  tab.set_storage_full(true)
  click_each(tab, ["Bench", "Hand it in", "Logbook"])
  expect listed(tab) == ["Run 2", "Run 1"] and warnings(tab) == ["1 saved run couldn't be read."]
}

test "a number that nothing can follow doesn't stop the next run being saved" {
  tab = open_logbook_of([])
  store_runs(tab, [Int.max_value(), 1])
  click_each(tab, ["Bench", "Hand it in"])
  tab.reload()
  tab.click("Logbook")
  expect logbook_column(tab, "Sample") == ["999", "417", "417"]
}
