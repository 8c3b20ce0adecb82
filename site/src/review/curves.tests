import test_tabs { css }
import ../student { number_at, open_sloppy_debrief }

test "each curve ends at its own replay's titer and pH" with test_tabs {
  tab = open_sloppy_debrief()
  tab.set_reduced_motion(true)
  tab.click(css("[data-slip=burette_rinse]"))
  expect tab.texts(css(".tick")) == ["22 mL", "23 mL", "24 mL"]

  // The titers are 23.35 and 23.00 mL, and a milliliter is 231 wide.
  expect number_at(tab, ".with-slip circle", "cx").is_near(46.0 + 1.35 * 231.0, 0.01)
  expect number_at(tab, ".without-slip circle", "cx").is_near(277.0, 0.01)

  // After five washes the flask holds 58.6 mL, so half a drop short is pH 4.37, and over is 9.63.
  points = tab.attribute(css(".without-slip polyline"), "points") else ""
  expect points.starts_with("46.0,") and points.ends_with(",83.0 277.0,41.0")
}
