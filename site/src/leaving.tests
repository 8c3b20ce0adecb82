import test_tabs { BrowserTab, open_blank_tab }
import ./rules/runs { careful_series }
import ./student { resume }

with test_tabs

// Closes the tab, and returns whether the browser asked first.
fn asks_on_closing(tab: BrowserTab) -> Bool {
  expect tab.browser_messages().is_empty()
  tab.close()
  open_blank_tab().browser_messages() == ["Leave site?"]
}

test "closing the tab with two titrations finished asks first" {
  expect asks_on_closing(resume(careful_series([476, 477]), :calculate))
}
