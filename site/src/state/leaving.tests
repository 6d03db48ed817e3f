import test_tabs { BrowserTab, css, open_tab, wait }
import ../helpers { entry_for, fields_in, open_rally, points, saved_rally, type_keys }

with test_tabs

fn look_at_another_tab(tab: BrowserTab) {
  tab.hide()
  wait(9s)
  tab.show()
}

test "after a look at another tab, a refused time still holds up the next ones" {
  tab = open_tab("/")
  tab.click("Times")
  tab.click("Time of car 1")
  type_keys(tab, "9:04:45\n")
  look_at_another_tab(tab)
  expect tab.value("Time of car 1") == "9:04:45" and tab.is_focused("Time of car 1")
  type_keys(tab, "09:06:50\n09:08:40\n")
  expect points(tab).is_empty() and tab.count(css(".toast")) == 2
  tab.press("escape")
  type_keys(tab, "09:04:45\n09:06:50\n09:08:40\n")
  expect points(tab) == ["2", "7", "3"]
}

test "a half-typed time or start can be finished after a look at another tab" {
  tab = open_tab("/")
  tab.click("Times")
  tab.click("Time of car 1")
  type_keys(tab, "09:04:")
  look_at_another_tab(tab)
  type_keys(tab, "45\n")
  expect points(tab) == ["2"]

  tab.click("Crews")
  tab.click("Actual start of car 2")
  type_keys(tab, "09:02:")
  look_at_another_tab(tab)
  type_keys(tab, "30\n")
  expect tab.value("Actual start of car 2") == "09:02:30" and tab.count(css(".toast")) == 0
}

// This blurs the field, but leaves the page in sight and the field as the one that has its focus.
fn look_at_another_window(tab: BrowserTab, field: Str) {
  tab.fire_event(field, "blur")
  wait(9s)
}

test "looking away after any key changes nothing that comes of typing times" {
  set_time_limit(240s)
  (report, column) = each(("Times", "Time of car"), ("Crews", "Actual start of car"))
  is_window = each(false, true)
  (steady, distracted) = (open_tab("/"), open_tab("/", browser: "laptop"))
  for tab in [steady, distracted] {
    tab.click(report)
    tab.click("{column} 1")
  }

  // This has a good time, one that's refused and put right, one that's taken back, and one that's
  // refused and left by Tab.
  keys = "0 9 : 0 4 : 4 5 enter 9 0 6 5 0 enter home 0 enter 7 enter ctrl+z 8 enter tab"
  for key in keys.split(' ') {
    car = [1, 2, 3].first_where(car => steady.is_focused("{column} {car}"))
      else panic("the focus is in the column")
    field = "{column} {car}"
    if is_window {
      look_at_another_window(distracted, field)
    } else {
      look_at_another_tab(distracted)
    }

    expect distracted.is_focused(field)
    for tab in [steady, distracted] { tab.press(key) }
  }

  for tab in [steady, distracted] {
    expect [1, 2, 3].map(car => tab.value("{column} {car}")) == ["09:04:45", "09:06:50", ""]
    expect tab.has_text(css(".toast"), "Car 3: \"8\" wasn't entered.")
  }

  expect saved_rally(distracted) == saved_rally(steady)
}

test "a good time is saved as soon as the page is left" {
  tab = open_tab("/")
  tab.click("Times")
  tab.type("Time of car 1", "090445")
  if each(false, true) { tab.hide() } else { look_at_another_window(tab, "Time of car 1") }
  expect saved_rally(tab).mark(3.35, 1)?.written() == "09:04:45"
}

type Way = reload | close | hide

// Leaves the page, and opens it again. A phone may discard a hidden tab without telling it.
fn come_back(tab: BrowserTab, way: Way) -> BrowserTab {
  match way {
    :reload => {
      tab.reload()
      return tab
    }
    :close => tab.close()
    :hide => tab.hide()
  }

  open_tab("/")
}

test "whatever is being typed in any field is there after the page is left" {
  set_time_limit(480s)
  way = each(Way.reload, Way.close, Way.hide)
  var tab = open_rally()
  for field in ["Rally name"] + fields_in(tab, ".settings") {
    tab.type(field, entry_for(field))
    tab = come_back(tab, way)
    expect tab.value(field) == entry_for(field)
  }

  for handle in ["#handle-checkpoints-0", "#handle-limits-1", "#handle-pauses-0"] {
    tab.click(css(handle))
    fields = fields_in(tab, ".inspector")
    expect fields.size >= 2
    for field in fields {
      tab.type(field, entry_for(field))
      tab = come_back(tab, way)
      tab.press_in(css(handle), "enter")
      expect tab.value(field) == entry_for(field)
    }
  }
}
