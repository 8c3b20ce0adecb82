import test_tabs { BrowserTab, css, wait }
import ../rules/fixtures { careful_run }
import ../student {
  click_each, drip_until_pink, number_at, observation, open_sample, prepare_carefully, read_lens,
  resume, run_tap, take_reading,
}

with test_tabs

fn ready_to_titrate() -> BrowserTab {
  tab = open_sample(102)
  prepare_carefully(tab)
  take_reading(tab, "First reading")
  tab
}

fn tint(tab: BrowserTab) -> F64 { number_at(tab, ".scene .tint", "opacity") }

test "a cloud swirls away before the end point, and the pink stays after it" {
  tab = ready_to_titrate()
  run_tap(tab, "Stream", 1s)
  expect observation(tab) == "A small pink cloud hangs in the flask."
  run_tap(tab, "Stream", 10s)
  expect observation(tab) == "A large pink cloud hangs in the flask."
  tab.click("Swirl")
  expect observation(tab) == "The flask is colorless." and tint(tab) == 0.0

  drip_until_pink(tab)
  tab.click("Swirl")
  expect observation(tab) == "The whole flask is faint pink." and tint(tab) == 0.22
  run_tap(tab, "Stream", 1s)
  expect observation(tab) == "The whole flask is deep magenta." and tint(tab) == 1.0
}

test "only a stream splashes the walls, and washing down clears them" {
  tab = ready_to_titrate()
  run_tap(tab, "Trickle", 10s)
  expect tab.is_visible("Clean walls")
  run_tap(tab, "Stream", 4s)
  expect tab.is_visible("2 splashes on the walls") and tab.count(css(".splash")) == 2
  tab.click("Wash down")
  expect tab.is_visible("Clean walls") and tab.count(css(".splash")) == 0
}

test "an open tap waits while the page is hidden" {
  tab = ready_to_titrate()
  tab.click("Drip")
  wait(200ms)
  tab.hide()
  expect read_lens(tab) == "3.00"
  wait(10m)
  tab.show()
  wait(100ms)

  // The page has been in sight for just long enough to let one drop fall.
  expect read_lens(tab) == "3.05"
  wait(2s)
  expect read_lens(tab) == "3.30"
}

test "the cloud's area is the share of the acid that has been used since the last swirl" {
  tab = ready_to_titrate()

  // That's 116 drops of 459.5, or a quarter.
  run_tap(tab, "Stream", 2900ms)
  expect tab.count(css(".cloud[style*='scale: 0.5;']")) == 2
}

test "the falling meniscus leaves a level eye too high for the final reading" {
  tab = ready_to_titrate()
  run_tap(tab, "Stream", 10s)
  tab.click("Read the burette")
  expect tab.is_visible("Above the meniscus") and read_lens(tab) == "22.85"
  tab.type("Height of your eye", "0")
  expect read_lens(tab) == "23.00"
}

test "the cloud is cut off at the liquid's surface" {
  tab = ready_to_titrate()
  run_tap(tab, "Stream", 10s)

  // The surface is at the origin of the flask's contents.
  expect tab.count(css(".contents > [clip-path='url(#under-surface)'] .cloud")) == 1
  expect tab.count(css("svg:has(clipPath#under-surface > rect[y='0'])")) == 1
}

test "on a phone, the titrating step opens with Swirl and the flask's color in sight" {
  tab = ready_to_titrate()
  tab.resize(390, 800)
  for box in [tab.bounding_box("Swirl"), tab.bounding_box(css(".observation p"))] {
    expect box.y + box.height <= 800.0
  }
}

// Whether the whole bench is on the screen, with all that's needed to titrate beneath it.
fn is_all_in_sight(tab: BrowserTab) -> Bool {
  scene = tab.bounding_box(css(".scene"))
  needed = tab.bounding_boxes(css(".station button, .observation p"))
  scene.y >= 0.0
    and needed.size == 8
    and not tab.overflows_horizontally(css("html"))
    and needed.all(box => box.y >= scene.y + scene.height and box.y + box.height <= 800.0)
}

test "on a phone, nothing that happens in a titration pushes its controls or words out of sight" {
  set_time_limit(120s)
  tab = open_sample(102)
  tab.resize(390, 800)

  // Full storage adds a warning above the controls.
  tab.set_storage_full(each(false, true))
  click_each(tab, ["Fill with alkali", "Pipette in the acid", "Add indicator"])
  take_reading(tab, "First reading")
  expect is_all_in_sight(tab)

  for (time, seen) in [(1s, "small pink cloud"), (9s, "large pink cloud"), (4s, "deep magenta")] {
    tab.click("Stream")
    wait(time)
    expect observation(tab).contains(seen) and is_all_in_sight(tab)
    click_each(tab, ["Close tap", "Swirl"])
    expect is_all_in_sight(tab)
  }

  click_each(tab, ["Read the burette", "Back to the tap"])
  expect is_all_in_sight(tab)
}

test "on a phone, a table of five earlier titrations pushes no control or words out of sight" {
  set_time_limit(120s)
  tab = resume(careful_run([490, 476, 477, 478, 479, 400]), :titrate)
  tab.resize(390, 800)
  tab.set_storage_full(true)
  tab.click("One drop")
  expect is_all_in_sight(tab) and tab.count(css(".results tbody tr")) == 5
}
