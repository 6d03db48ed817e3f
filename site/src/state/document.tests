import test_tabs { BrowserTab, css, open_tab }
import ../helpers { entry_for, fields_in, open_rally }

with test_tabs

type Way = reload | close | hide

// Leaves the page, and opens it again. A phone may discard a hidden tab without telling it.
fn come_back(tab: BrowserTab, way: Way) -> BrowserTab {
  match way {
    :reload => {
      tab.reload()
      return tab
    }
    :close => tab.close()
    :hide => tab.hide()
  }

  open_tab("/")
}

test "whatever is being typed in any field is there after the page is left" {
  set_time_limit(480s)
  way = each(Way.reload, Way.close, Way.hide)
  var tab = open_rally()
  for field in ["Rally name"] + fields_in(tab, ".settings") {
    tab.type(field, entry_for(field))
    tab = come_back(tab, way)
    expect tab.value(field) == entry_for(field)
  }

  for handle in ["#handle-checkpoints-0", "#handle-limits-1", "#handle-pauses-0"] {
    tab.click(css(handle))
    fields = fields_in(tab, ".inspector")
    expect fields.size >= 2
    for field in fields {
      tab.type(field, entry_for(field))
      tab = come_back(tab, way)
      tab.press_in(css(handle), "enter")
      expect tab.value(field) == entry_for(field)
    }
  }
}
