import json
import test_tabs { BrowserTab, css, open_blank_tab, open_tab }
import ../helpers { enter, ideal_times }
import ../rules/sample { sample_rally }

with test_tabs

fn open_with(key: Str, text: Str) -> BrowserTab {
  tab = open_blank_tab()
  tab.store(:local, key, text)
  tab.visit("/")
  tab
}

test "a rally that can't be read is offered as a file until it's dismissed" {
  kept = json.encode(sample_rally()).replace(`"at":7.10`, `"at":3.35`)
  tab = open_with("rally", kept)
  expect tab.has_text(css(".alert"), "couldn't be read") and ideal_times(tab).last() == "22:38"
  enter(tab, "Top speed (km/h)", "70")
  tab.reload()
  expect tab.count(css(".alert")) == 1
  tab.click("Download it")
  expect tab.downloads().map(file => file.text()) == [kept]
  tab.click("Dismiss")
  tab.reload()
  expect tab.count(css(".alert")) == 0 and tab.value("Top speed (km/h)").to_float() == 70.0
}
