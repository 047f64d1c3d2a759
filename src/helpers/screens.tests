// Looking at a screen.
import test_tabs { BrowserTab, css }

// Whether anything on a screen says that a show may go up, in words or in color.
pub fn looks_cleared(tab: BrowserTab) -> Bool {
  words = tab.screen()
  ["Cleared to lift", "may go up", "still cleared"].any(it => words.contains(it))
    or tab.count(css(".tone-success, .badge.success")) > 0
}

// Two phones, a tablet, four desktops and a sheet of A4.
pub fn at_each_size(tab: BrowserTab, check: fn()) {
  for width in [320, 390, 800, 1_024, 1_040, 1_100, 1_280, 720] {
    tab.resize(width, 800)
    tab.set_printing(width == 720)
    check()
    expect not tab.overflows_horizontally(css("html"))
  }
}
