import json
import test_tabs { BrowserTab, css, open_blank_tab, open_tab, wait }
import ../helpers { enter, ideal_times }
import ../rules/sample { sample_rally }

with test_tabs

fn open_with(key: Str, text: Str) -> BrowserTab {
  tab = open_blank_tab()
  tab.store(:local, key, text)
  tab.visit("/")
  tab
}

test "a rally that can't be read is offered as a file until it's dismissed" {
  kept = json.encode(sample_rally()).replace(`"at":7.10`, `"at":3.35`)
  tab = open_with("rally", kept)
  expect tab.has_text(css(".alert"), "couldn't be read") and ideal_times(tab).last() == "22:38"
  enter(tab, "Top speed (km/h)", "70")
  tab.reload()
  expect tab.count(css(".alert")) == 1
  tab.click("Download it")
  expect tab.downloads().map(file => file.text()) == [kept]
  tab.click("Dismiss")
  tab.reload()
  expect tab.count(css(".alert")) == 0 and tab.value("Top speed (km/h)").to_float() == 70.0
}

// Downloads the file of each warning.
fn offered(tab: BrowserTab) -> List<Text> {
  already = tab.downloads().size
  for place in 1..=tab.count(css(".alert")) {
    tab.click(css(":nth-child({place} of .alert) button", text: "Download it"))
  }

  wait(2s)
  tab.downloads()[already..].map(file => file.text())
}

type Step = spoil | change | change_elsewhere | reload | dismiss

test "whatever is done in two tabs, each offers every unread text that hasn't been dismissed" {
  set_time_limit(480s)
  (tab, other) = (open_tab("/"), open_tab("/"))
  var owed = List<Text>(), is_spoiled = false, count = 0
  for step in Step.all.flat_map(first => Step.all.flat_map(second => [first, second])) {
    count += 1
    match step {
      // Another version of the page that writes over its own text has lost that itself.
      :spoil => {
        if is_spoiled { _ = owed.pop() }
        owed.push("\u{feff} \{\"Col des Chèvres\": {count},\r\n")
        tab.store(:local, "rally", owed[owed.size - 1])
        is_spoiled = true
      }
      :change | :change_elsewhere => {
        enter(if step == :change { tab } else { other }, "Interval (s)", "{count}")
        is_spoiled = false
      }
      :reload => tab.reload()
      :dismiss => if offered(tab).first() is some(text) {
        tab.click(css(":nth-child(1 of .alert) button", text: "Dismiss"))
        if owed.last() == text { is_spoiled = false }
        owed.retain(kept => kept != text)
      }
    }

    expect offered(tab).sorted() == owed.sorted() and other.count(css(".alert")) == owed.size
  }
}

test "a warning that's dismissed before any edit stays away" {
  tab = open_with("rally", each("", "not a rally"))
  tab.click("Dismiss")
  tab.reload()
  expect tab.count(css(".alert")) == 0
}

test "a rally that an older version put out of reach is offered, beside one that's found now" {
  tab = open_blank_tab()
  tab.store(:local, "rally.unread", "first")
  tab.store(:local, "rally", "second")
  tab.visit("/")
  enter(tab, "Cars", "7")
  tab.reload()
  expect offered(tab).sorted() == ["first", "second"]
}

test "a browser that's full still offers the text" {
  tab = open_with(each("rally", "rally.unread"), "not a rally")
  tab.set_storage_full(true)
  enter(tab, "Cars", "7")
  tab.reload()
  expect offered(tab) == ["not a rally"]
}
