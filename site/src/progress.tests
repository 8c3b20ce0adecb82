import test_tabs { BrowserTab, css, wait }
import ./student { open_sample, prepare_carefully, read_lens, take_reading }

with test_tabs

test "a reload closes the tap, and keeps the bench and what's been typed" {
  tab = open_sample(102)
  prepare_carefully(tab)
  take_reading(tab, "First reading")
  tab.click("Stream")
  wait(1s)
  tab.reload()
  wait(1s)
  expect read_lens(tab) == "5.00" and not tab.is_visible("Close tap")

  tab.click("Read the burette")
  tab.type("Final reading", "5.")
  tab.reload()
  expect tab.value("Final reading") == "5."
}

test "damaged progress gives a fresh bench" {
  tab = open_sample(102)
  tab.store(:session, "progress", each("nonsense", `{"sample":{"number":102},"step":"calculate"}`))
  tab.reload()
  expect tab.texts(css("h2")) == ["Prepare the glassware"]
}

test "earlier titrations that never began, or don't match their table, aren't trusted" {
  begun = `"earlier":[["fill","pipette_acid","begin"]]`
  table = `"entries":{"earlier":[{"first":2,"final":3,"is_chosen":false}]}`
  text: Text = each("{begun},{table}", begun, table, `"earlier":[["fill"]],` + table)
  tab = open_sample(102)
  tab.store(:session, "progress", `{"sample":{"number":102},` + text + `}`)
  tab.reload()
  expect tab.is_visible("Your results") == (text == "{begun},{table}")
  expect tab.texts(css("h2")) == ["Prepare the glassware"]
}

const warning = "This browser can't save your run, so a reload would lose it."

test "a run that can't be saved says so" {
  tab = open_sample(102)
  tab.set_storage_full(true)
  tab.click("Fill with alkali")
  expect tab.is_visible(warning)
}

// These change each thing that's saved, and go through every step.
fn make_change(tab: BrowserTab, number: Int) {
  match number {
    0 => tab.click("Fill with alkali")
    1 => tab.click("Pipette in the acid")
    2 | 7 => tab.click("Read the burette")
    3 => tab.type("Height of your eye", "0")
    4 => tab.type("First reading", "2.00")
    5 => tab.click("Put the flask under the tap")
    6 => tab.click("One drop")
    8 => tab.type("Final reading", "2.05")
    9 => tab.click("Work it out")
    else => tab.type("Concentration of the acid", "0.0002")
  }
}

test "whenever the storage fills, the page warns just if a reload would lose something" {
  (changes, is_full) = (each(0..=10), each(false, true))
  tab = open_sample(102)

  // An earlier failure mustn't leave the warning up.
  tab.set_storage_full(not is_full)
  for number in 0..changes { make_change(tab, number) }
  tab.set_storage_full(is_full)
  make_change(tab, changes)
  expect tab.is_visible(warning) == is_full

  shown = tab.screen().replace("{warning}\n", "")
  tab.reload()
  expect (tab.screen() != shown) == is_full
}
