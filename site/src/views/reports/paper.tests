// How the reports look when they're printed. test/paper.mjs counts their pages.
import test_tabs { css }
import ../../helpers { a4_height, a4_width, enter, open_rally, rows, widest_rally }
import ../../rules/rally { Rally }
import ../../rules/starts { Entrant }
import ../../rules/units { Km }
import ../tables { Report }

with test_tabs

test "a printout has the rally's name and every row, and none of the editor" {
  tab = open_rally()
  tab.click("Pace table")
  tab.type("Distance between rows", "Every 0.10 km")
  expect tab.is_visible("Play") and tab.is_visible(css(".track"))
  tab.set_printing(true)
  expect rows(tab).size == 80 and tab.texts(css(".printed-name")) == ["Spring Trial"]
  expect not tab.is_visible("Play") and not tab.is_visible(css(".track"))
}

const long_name = "The Forty-Second International Winter Regularity Trial of the Alps, Day Two"

test "a printout has the whole of a long name" {
  tab = open_rally()
  enter(tab, "Rally name", long_name)
  tab.resize(a4_width, 1000)
  tab.set_printing(true)
  expect not tab.overflows_horizontally(css(".masthead .title > :last-child"))
}

test "nothing on any printout is cut off, however long the names are" {
  set_time_limit(120s)
  name = each(long_name, long_name.replace(" ", "_").repeat(2))
  var rally = Rally.blank()
  rally.name = name
  rally.rename(rally.add(:pauses, 1), name)
  for km in 1..=8 { rally.rename(rally.add(:checkpoints, Km(km)), name) }
  _ = rally.add(:delays, 1)
  rally.set_entrant(1, Entrant { crew: name, is_retired: true })
  rally.set_cancelled(2, true)

  tab = open_rally(rally)
  tab.resize(a4_width, 1000)
  for report in Report.all {
    tab.click(report.title)
    tab.set_printing(true)
    expect not tab.overflows_horizontally(css("html, .masthead *, article, .figures, td, td *"))
    tab.set_printing(false)
  }
}

test "45 rows of any table but a marshal's fit a sheet of A4 under their headings" {
  set_time_limit(120s)
  tab = open_rally(widest_rally())
  tab.resize(a4_width, 1000)
  for report in Report.all {
    // These have taller rows, to write in.
    if report == :marshals { continue }
    tab.click(report.title)
    tab.set_printing(true)
    expect not tab.overflows_horizontally(css("html, .figures"))
    heights = tab.bounding_boxes(css("tr:has(td + td, th)")).map(row => row.height)
    if report == :results {
      // Its headings take two lines, so that 15 controls fit across.
      expect heights[1..].all(height => heights[0] + height * 45.0 <= a4_height)
    } else {
      expect heights.all(height => height * 46.0 <= a4_height)
    }

    tab.set_printing(false)
  }
}
