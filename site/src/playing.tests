// Steps and readings that the page tests share.
import test_tabs { BrowserTab, css }

pub fn choose(tab: BrowserTab, suitors: [Str]) {
  for suitor in suitors { tab.click(suitor) }
}

pub fn spouses(tab: BrowserTab) -> List<Text> {
  tab.texts(css(".role-spouse:not(.pencil) .plaque"))
}

// The inks of the two plates inside an element, such as "blue pink".
pub fn plates(tab: BrowserTab, holder: Str) -> Text {
  [1, 2]
    .map(n => ink_of(tab, "{holder} :is(.holder:nth-child({n}) .plate, .dowry > :nth-child({n}))"))
    .join(" ")
}

pub fn ink_of(tab: BrowserTab, selector: Str) -> Text {
  ["blue", "pink", "blank", "unknown"]
    .filter(ink => tab.count(css("{selector}.ink-{ink}")) > 0)
    .join("+")
}
