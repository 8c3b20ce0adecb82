import test_tabs { css, wait }
import ./student { open_sample, prepare_carefully, read_lens, take_reading }

with test_tabs

test "a reload closes the tap, and keeps the bench and what's been typed" {
  tab = open_sample(102)
  prepare_carefully(tab)
  take_reading(tab, "First reading")
  tab.click("Stream")
  wait(1s)
  tab.reload()
  wait(1s)
  expect read_lens(tab) == "5.00" and not tab.is_visible("Close tap")

  tab.click("Read the burette")
  tab.type("Final reading", "5.")
  tab.reload()
  expect tab.value("Final reading") == "5."
}

test "damaged progress gives a fresh bench" {
  tab = open_sample(102)
  tab.store(:session, "progress", each("nonsense", `{"sample":{"number":102},"step":"calculate"}`))
  tab.reload()
  expect tab.texts(css("h2")) == ["Prepare the glassware"]
}

const warning = "This browser can't save your run, so a reload would lose it."

test "a run that can't be saved says so" {
  tab = open_sample(102)
  tab.set_storage_full(true)
  tab.click("Fill with alkali")
  expect tab.is_visible(warning)
}
