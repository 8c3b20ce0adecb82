// What a student does on the page, for the page tests to share.
import test_tabs { BrowserTab, css, open_tab }

pub fn open_sample(number: Int) -> BrowserTab {
  tab = open_tab("/")
  tab.click("New sample")
  tab.type(css("dialog input"), "{number}")
  tab.click("Start")
  tab
}
