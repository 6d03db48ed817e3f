// Works out how much of the track a label needs. Lengths are in rems, which grow with the text.
import browser
import ../rules/stacking { Span }
import ../rules/units { Km }
import ./scale { percent }

// In ems, this is more than the labels' characters take on average, even in a wide bold font.
const character_width = 0.65

// This is a guess until the ruler has been drawn.
var ruler_width = 46.0

pub fn watch_ruler(ruler: HTMLElement) {
  measure(ruler)
  ResizeObserver(_ => measure(ruler)).observe(ruler)
}

fn measure(ruler: HTMLElement) {
  font_size = window.get_computed_style(document.document_element).get_property_value("font-size")
  rem = font_size.strip_suffix("px")?.to_float() else panic("a computed size is in pixels")

  // The track isn't drawn on paper.
  pixels = ruler.get_bounding_client_rect().width
  if pixels > 0.0 { @ruler_width = pixels / rem }
}

pub fn text_width(text: Str, font_size: F64) -> F64 {
  F64(text.char_count()) * character_width * font_size
}

pub fn span_around(at: Km, width: F64) -> Span {
  middle = percent(F64(at)) / 100.0 * @ruler_width
  Span { from: middle - width / 2.0, to: middle + width / 2.0 }
}
