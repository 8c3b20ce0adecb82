// What a student does on the page, for the page tests to share.
import json
import test_tabs { BrowserTab, css, open_tab, wait }
import ./rules/entries { Entries }
import ./rules/finished_run { FinishedRun }
import ./rules/fixtures { finished_alone, one_row, rightly_read, sloppy_titration, true_rows }
import ./rules/logged { Logged }
import ./rules/report { Answer, Report }
import ./rules/run { Run }
import ./rules/saved { SavedUnfinishedRun }
import ./rules/step { Step }
import ./rules/titration { Titration }
import ./rules/unfinished_run { UnfinishedRun }

pub fn open_sample(number: Int) -> BrowserTab {
  tab = open_tab("/")
  tab.set_frame_rate(10)
  tab.click("New sample")
  tab.type(css("dialog input"), "{number}")
  tab.click("Start")
  tab
}

pub fn click_each(tab: BrowserTab, buttons: [Str]) {
  for button in buttons { tab.click(button) }
}

// Reads the lens as a person would, from where its numbered lines are drawn around the meniscus.
pub fn read_lens(tab: BrowserTab, within: Str = ".scene") -> Text {
  numbers = tab.texts(css("{within} .lens text")).filter_map(text => text.to_float())
  heights =
    List.filled_by(2, i => number_at(tab, "{within} .lens :nth-child({i + 1} of .whole)", "y1"))
  ml_per_unit = (numbers[1] - numbers[0]) / (heights[1] - heights[0])
  (numbers[0] - heights[0] * ml_per_unit).to_fixed(2)
}

pub fn number_at(tab: BrowserTab, selector: Str, attribute: Str) -> F64 {
  tab.attribute(css(selector), attribute)?.to_float() else panic("that attribute isn't a number")
}

pub fn run_tap(tab: BrowserTab, flow: Str, time: Duration) {
  tab.click(flow)
  wait(time)
  tab.click("Close tap")
}

pub fn prepare_carefully(tab: BrowserTab) {
  click_each(tab, ["Rinse with alkali: burette", "Fill with alkali", "Take out the funnel"])
  run_tap(tab, "Stream", 500ms)
  click_each(tab, ["Rinse with acid: pipette", "Pipette in the acid", "Add indicator"])
}

// Writes down what the lens shows to a level eye, goes on to the next step, and returns the
// reading.
pub fn take_reading(tab: BrowserTab, field: Str) -> ignorable Text {
  tab.click("Read the burette")
  tab.type("Height of your eye", "0")
  reading = read_lens(tab)
  tab.type(field, reading)
  tab.press("enter")
  reading
}

pub fn hand_in(tab: BrowserTab, answer: Str) {
  tab.type("Concentration of the acid", answer)
  tab.click("Hand it in")
}

pub fn observation(tab: BrowserTab) -> Text { tab.texts(css(".observation p"))[0] }

pub fn drip_until_pink(tab: BrowserTab) {
  while not observation(tab).starts_with("The whole flask") { tab.click("One drop") }
}

// The rows of the results table, at the bench or in the debrief.
pub fn results(tab: BrowserTab) -> List<Text> {
  tab.texts(css(".results tbody td:not(:first-child)")).chunks(3).map(row => row.join(" "))
}

pub fn ticks(tab: BrowserTab) -> List<Bool> {
  List.filled_by(results(tab).size, at => tab.is_checked("Titration {at + 1}"))
}

// Comes back to the bench at this step of the last titration. Every reading so far is right.
pub fn resume(run: Run, step: Step) -> BrowserTab {
  (rows, at) = (true_rows(run, []), run.titrations.size - 1)
  final = if step == :calculate { rows[at].final.text() } else { "" }
  resume_with(run, step, Entries { earlier: rows[..at], first: rows[at].first.text(), final })
}

pub fn resume_with(run: Run, step: Step, entries: Entries) -> BrowserTab {
  unfinished = SavedUnfinishedRun(UnfinishedRun { run, step, entries })
  tab = open_tab("/")
  tab.set_frame_rate(10)
  tab.store(:session, "progress", json.encode(unfinished))
  tab.reload()
  tab
}

pub fn open_debrief(titration: Titration, report: Report) -> BrowserTab {
  open_finished(finished_alone(titration, report))
}

pub fn open_rightly_read(run: Run, chosen: [Int], answer: Answer) -> BrowserTab {
  open_finished(rightly_read(run, chosen, answer))
}

pub fn open_finished(finished: FinishedRun) -> BrowserTab {
  logged: List<Logged> = [Logged { number: 1, finished }]
  tab = open_tab("/")
  tab.set_frame_rate(10)
  tab.store(:local, "logbook", json.encode(logged))
  tab.click("Debrief")
  tab
}

// This has all ten slips. rules/replay.tests works out its titers by hand.
pub fn open_sloppy_debrief() -> BrowserTab {
  open_debrief(sloppy_titration(), one_row(1.85, 26.85, 0.1074))
}
