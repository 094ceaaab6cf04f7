// Opens the page on the oldest way of saving, which is also the quickest way to give it duets.
import json
import test_tabs { BrowserTab, open_blank_tab }

pub fn open_with_two_slots(latest: Text? = none, earlier: [Text] = []) -> BrowserTab {
  tab = open_blank_tab()
  if latest is some(code) { tab.store(:local, "piece", json.encode(code)) }
  if not earlier.is_empty() {
    tab.store(:local, "shelf", "\{\"codes\":{json.encode(earlier)}}")
  }

  tab.visit("/")
  tab
}
