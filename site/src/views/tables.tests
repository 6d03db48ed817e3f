import test_tabs { BrowserTab, css }
import ../helpers { open_rally, the_day }
import ../rules/clock_time { read_time }
import ../rules/fixtures { set_cars }
import ../rules/rally { Rally }
import ../rules/sample { sample_rally }
import ../rules/starts { Entrant }
import ../rules/units { Km }

with test_tabs

test "each column is under its own heading" {
  tab = open_rally()
  for (report, headings) in [
    ("Score", "Control | km | Ideal time | Trial crew | Error | Points"),
    (
      "Catch-up",
      "km | Drive at | Limit | Wins back | Left to win | km | Average | Limit | Time to gain",
    ),
    ("Road book", "Instruction | Total km | Interval km | Ideal time"),
    ("Timetable", "Car | Start | CP 1 | CP 2 | Finish"),
    ("Pace table", "km | Ideal time | Trial odometer"),
  ] {
    tab.click(report)
    expect tab.texts(css("thead th")).join(" | ") == headings
  }
}

test "a report's tools are as they were left, after a look at another" {
  (title, tool, choice) = each(
    ("Pace table", "Distance between rows", "Every 5.00 km"),
    ("Marshals' sheets", "Sheets", "One control"),
  )

  tab = open_rally()
  tab.click(title)
  at_first = tab.texts(css(".sheets"))
  tab.type(tool, choice)
  chosen = tab.texts(css(".sheets"))
  tab.click("Score")
  tab.click(title)
  expect chosen != at_first and tab.texts(css(".sheets")) == chosen
}

fn is_at_top(tab: BrowserTab) -> Bool {
  tab.bounding_boxes(css(".figures table"))[0].y >= tab.bounding_boxes(css(".figures"))[0].y
}

test "each table opens at its first row, however far the last one was scrolled" {
  var rally = Rally.blank()
  rally.move_finish(60)
  set_cars(edit rally, 60)
  for km in 1..60 { _ = rally.add(:checkpoints, Km(km)) }

  tab = open_rally(rally)
  for report in ["Road book", "Timetable", "Pace table", "Score"] {
    tab.scroll_by(css("article:first-of-type .figures"), 0.0, 5000.0)
    expect not is_at_top(tab)
    tab.click(report)
    expect is_at_top(tab)
  }
}

test "nothing that's entered on the day changes an ideal time, the trial crew's or the advice" {
  set_time_limit(120s)
  var entered = the_day()
  entered.set_entrant(1, Entrant { start: read_time("085500"), is_retired: true })
  printed = [sample_rally(), entered].map(rally => {
    tab = open_rally(rally)
    ["Score", "Catch-up", "Road book", "Timetable", "Pace table"].map(report => {
      tab.click(report)
      tab.texts(css(".sheets"))
    })
  })

  expect printed[0] == printed[1]
}
