import test_tabs { css, wait }
import ../student { open_sloppy_debrief, read_lens }

with test_tabs

test "each slip's replays end on the titers that its cost comes from" {
  tab = open_sloppy_debrief()
  tab.set_reduced_motion(true)
  var kept = "24.75 mL gives 0.0990 mol/L"
  for (slip, removed) in [
    ("end_point", "24.05 mL gives 0.0962 mol/L"),
    ("splashes", "23.75 mL gives 0.0950 mol/L"),
    ("funnel", "24.00 mL gives 0.0960 mol/L"),
    ("bubble", "23.60 mL gives 0.0944 mol/L"),
    ("flask_rinse", "23.15 mL gives 0.0926 mol/L"),
    ("pipette_rinse", "23.35 mL gives 0.0934 mol/L"),
    ("burette_rinse", "23.00 mL gives 0.0920 mol/L"),
  ] {
    tab.click(css("[data-slip={slip}]"))
    expect tab.texts(css("figcaption")) == [kept, removed]
    kept = removed
  }
}

test "a slip is drawn in just one of its two replays" {
  tab = open_sloppy_debrief()
  tab.click(css("[data-slip=bubble]"))
  expect tab.count(css(".kept .bubble")) == 1 and tab.count(css(".removed .bubble")) == 0
  expect read_lens(tab, within: ".kept") == "2.00" and read_lens(tab, within: ".removed") == "2.40"
}

test "a replay plays by itself, and can be paused, wound and played again" {
  tab = open_sloppy_debrief()
  tab.click(css("[data-slip=end_point]"))
  wait(1s)
  tab.click("Pause")
  paused_at = tab.value("Drops through the tap")
  wait(1s)
  expect paused_at != "0" and tab.value("Drops through the tap") == paused_at

  tab.click("Play")
  tab.type("Drops through the tap", "40")
  wait(1s)
  expect tab.texts(css("figcaption")) == ["2.00 mL so far", "2.00 mL so far"]
  expect tab.texts(css(".readings")) == ["2.00 → 4.00", "2.00 → 4.00"]

  tab.click("Play")
  wait(10s)
  expect tab.name_of(css(".kept > svg")) == "The flask is deep magenta"
  expect tab.name_of(css(".removed > svg")) == "The flask is faint pink"
  tab.click("Play")
  expect tab.value("Drops through the tap") == "0"
}
