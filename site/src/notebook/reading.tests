import test_tabs { BrowserTab, css }
import ../student { click_each, open_sample, read_lens }

with test_tabs

// Sample 102's burette is filled to 2.00 mL, and one drop takes it to 2.05.
fn at_first_reading() -> BrowserTab {
  tab = open_sample(102)
  click_each(tab, ["Fill with alkali", "One drop", "Pipette in the acid", "Read the burette"])
  tab
}

test "the lens only shows the true reading to a level eye" {
  tab = at_first_reading()
  expect tab.is_visible("Below the meniscus") and read_lens(tab) == "2.20"
  tab.type("Height of your eye", "2")
  expect tab.is_visible("Above the meniscus") and read_lens(tab) == "1.95"
  tab.type("Height of your eye", "0")
  expect tab.is_visible("Level with the meniscus") and read_lens(tab) == "2.05"
  expect tab.name_of(css(".lens"))
    == "The bottom of the meniscus is 0.5 small divisions below the 2 mL line"
}

test "there's nothing to read until the burette and the flask are filled" {
  tab = open_sample(102)
  tab.click("Read the burette")
  expect tab.is_visible("Fill the burette first, to above its 10 mL mark.")
  click_each(tab, ["Fill with alkali", "Read the burette"])
  expect tab.is_visible("Pipette the acid into the flask first.")
  expect tab.is_visible("Prepare the glassware")
}

test "the titration doesn't begin without a reading, though a wrong one will do" {
  tab = at_first_reading()
  tab.click("Put the flask under the tap")
  expect tab.has_text(css(".step .alert"), "Write the first reading")
  tab.type("First reading", "3.95")
  expect tab.count(css(".step .alert")) == 0
  tab.press("enter")
  expect tab.is_visible("Add alkali until it turns pink")
}

test "going back for another drop rubs out the first reading" {
  tab = at_first_reading()
  tab.type("First reading", "2.05")
  click_each(tab, ["Back", "One drop", "Read the burette"])
  expect tab.value("First reading") == ""
}
