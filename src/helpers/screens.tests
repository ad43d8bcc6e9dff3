// Opening a screen, reading it, and measuring what's on it.
import test_tabs { BrowserTab, css, open_blank_tab }

pub fn open_tab_in(time_zone: Str, address: Str) -> BrowserTab {
  tab = open_blank_tab(browser: time_zone)
  tab.set_time_zone(time_zone)
  tab.visit(address)
  tab
}

// These include both sides of each width at which the layout changes.
pub const screen_widths: [Int] = [360, 600, 768, 769, 800, 1024, 1025, 1200]

// Whether each table's cells and buttons are all inside the window, with no scrolling sideways.
pub fn tables_fit(tab: BrowserTab, width: Int) -> Bool {
  boxes = tab.bounding_boxes(css(".guest-table :is(td, td button)"))
  not boxes.is_empty()
    and boxes.all(box => box.x >= 0.0 and box.x + box.width <= F64(width))
    and not tab.overflows_horizontally(css("html"))
    and not tab.overflows_horizontally(css(".guest-table:has(table[aria-label=Waiting])"))
}
