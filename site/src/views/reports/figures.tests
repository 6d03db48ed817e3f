import test_tabs { css }
import ../../helpers { crowded_rally, open_rally, widest_rally }
import ../tables { Report }

with test_tabs

test "no table scrolls sideways or breaks a line, in a window that has room for it" {
  set_time_limit(120s)
  tab = open_rally(if each(false, true) { widest_rally() } else { crowded_rally() })
  for report in Report.all {
    tab.click(report.title)
    for width in [1100, 1280, 1440, 1920] {
      tab.resize(width, 800)
      expect not tab.overflows_horizontally(css("html, .figures"))
      expect tab.bounding_boxes(css("tbody tr")).all(row => row.height < 40.0)
    }
  }
}
