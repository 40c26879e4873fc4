// What the page tests share. The first lessons' guests stand like this:
//
//   Ada    Basil   Clara
//   Gus    Hattie  Ivor
//   Mabel  Ned     Opal
import test_tabs { BrowserTab, css }

pub fn click_each(tab: BrowserTab, labels: [Str]) {
  for label in labels { tab.click(label) }
}

pub fn mark_of(tab: BrowserTab, pair: Str) -> Text {
  tab.attribute(pair, "aria-description") else ""
}

pub fn tally(tab: BrowserTab) -> List<Text> { tab.texts(css(".tally li")) }
