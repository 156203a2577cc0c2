// How the page tests size the window and scroll the page. These need Chromium.
import test_tabs { BrowserTab, css, open_tab }

pub fn open_in_window(address: Str, width: Int, height: Int) -> BrowserTab {
  tab = open_tab(address)
  tab.resize(width, height)
  tab
}

// A test scrolls by turning the wheel over an element. The links to the sizes are in no part that
// scrolls by itself, so over them it's the page that moves.
pub fn scroll_page(tab: BrowserTab, distance: F64) { tab.scroll_by(css(".sizes"), 0.0, distance) }

pub fn scroll_to_top(tab: BrowserTab) { scroll_page(tab, -3000.0) }

pub fn scroll_to_foot(tab: BrowserTab) { scroll_page(tab, 3000.0) }

// Scrolls the page until the target's top is this far down the window.
pub fn scroll_until(tab: BrowserTab, target: Str, top: F64) {
  tab.hover(target)
  tab.scroll_by(target, 0.0, tab.bounding_box(target).y - top)
  expect (tab.bounding_box(target).y - top).abs() <= 1.0
}

// How far down the page the window is.
pub fn page_scroll(tab: BrowserTab) -> F64 { -tab.bounding_box(css(".masthead")).y }

pub fn page_height(tab: BrowserTab) -> F64 { tab.bounding_box(css("html")).height }
