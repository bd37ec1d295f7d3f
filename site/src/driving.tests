// Steps that several files of page tests share.
import test_tabs { BrowserTab, css }

// The text of the one element that a selector finds.
pub fn text_of(tab: BrowserTab, selector: Str) -> Text {
  [text] = tab.texts(css(selector)) else panic("there isn't exactly one such element")
  text
}
