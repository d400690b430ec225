// What the page tests share.
import test_tabs { BrowserTab, css }

// The names down the side of the chart: who goes out in each verse, and then the captain.
pub fn outs(tab: BrowserTab) -> Text { tab.texts(css(".outcome b")).join(" ") }
