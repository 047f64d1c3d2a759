// Looking at a screen.
import test_tabs { BrowserTab, css }
import server/scenarios { becomes_true }

// Whether anything on a screen says that a show may go up, in words or in color.
pub fn looks_cleared(tab: BrowserTab) -> Bool {
  words = tab.screen()
  ["Cleared to lift", "may go up", "still cleared"].any(it => words.contains(it))
    or tab.count(css(".tone-success, .badge.success")) > 0
}

pub fn comes_to_say(tab: BrowserTab, verdict: Str) -> Bool {
  becomes_true(15s, () => tab.has_text(css(".verdict h2"), verdict))
}
