import test_tabs { css }
import ../student { open_sloppy_debrief }

test "both sides of the ledger come to the same drops" with test_tabs {
  tab = open_sloppy_debrief()
  tab.click("Where every drop went")
  expect tab.texts(css(".sources tbody td")).chunks(3).map(row => row.join(" ")) == [
    "Alkali 989 49.45",
    "Acid 600 30.00",
    "Indicator 2 0.10",
    "Water 31 1.55",
    "In all 1622 81.10",
  ]
  expect tab.texts(css(".places tbody td")).chunks(3).map(row => row.join(" ")) == [
    "Burette 505 25.25",
    "Burette's tip 8 0.40",
    "Funnel 0 0.00",
    "Pipette 5 0.25",
    "Flask 998 49.90",
    "Flask's wall 6 0.30",
    "Waste 100 5.00",
    "In all 1622 81.10",
  ]
}
