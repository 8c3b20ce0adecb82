import test_tabs { wait }
import ./student { observation, open_sample, prepare_carefully, read_lens, take_reading }

with test_tabs

test "the keys work the tap and the flask, and holding one doesn't repeat it" {
  tab = open_sample(102)
  prepare_carefully(tab)
  take_reading(tab, "First reading")
  tab.press("1")
  expect read_lens(tab) == "3.05"

  tab.key_down("4")
  tab.key_repeat("4")
  tab.key_up("4")
  wait(2s)
  tab.press("escape")
  wait(1s)
  expect read_lens(tab) == "7.05" and tab.is_visible("1 splash on the walls")

  tab.press("w")
  tab.press("s")
  expect tab.is_visible("Clean walls") and observation(tab) == "The flask is colorless."
}

test "no key moves the tap during a reading, or from another screen" {
  tab = open_sample(102)
  prepare_carefully(tab)
  tab.click("Logbook")
  tab.press("1")
  tab.click("Bench")
  tab.click("Read the burette")
  tab.press("1")
  tab.type("Height of your eye", "0")
  expect read_lens(tab) == "3.00"
}

test "2 starts and stops a drip, and 3 a trickle" {
  tab = open_sample(102)
  prepare_carefully(tab)
  expect take_reading(tab, "First reading") == "3.00"
  for (key, level) in [("2", "3.50"), ("3", "5.50")] {
    tab.press(key)
    wait(4s)
    tab.press(key)
    expect read_lens(tab) == level
    wait(4s)
    expect read_lens(tab) == level
  }
}
