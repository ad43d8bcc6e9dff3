// Opening a screen, reading it, and measuring what's on it.
import test_tabs { BoundingBox, BrowserTab, css, open_blank_tab }
import server/scenarios { wait }

pub fn open_tab_in(time_zone: Str, address: Str) -> BrowserTab {
  tab = open_blank_tab(browser: time_zone)
  tab.set_time_zone(time_zone)
  tab.visit(address)
  tab
}

// The text of each row in the table that has this label, or else in all of the screen's tables.
pub fn rows(tab: BrowserTab, label: Str? = none) -> List<Text> {
  table: Text = if label is some(name) { "table[aria-label={name}]" } else { "table" }
  tab.texts(css("{table} tbody tr")).filter(row => not row.is_blank())
}

// Returns the ticket's headline, and for a party that waits, its passes and its saved seats.
pub fn ticket(tab: BrowserTab) -> List<Text> {
  wait(2s)
  tab.texts(css(".ticket h2, .ticket dd"))
}

// These include both sides of each width at which the layout changes.
const screen_widths: [Int] = [360, 600, 768, 769, 800, 1024, 1025, 1200]

// Tries a tall window at each width from a phone's up, and returns those that the screen doesn't
// fit.
pub fn widths_that_fail(tab: BrowserTab, fits: fn(Int) -> Bool) -> List<Int> {
  screen_widths.filter(width => {
    tab.resize(width, 2_000)
    not fits(width)
  })
}

// Whether this is between the two sides of a window of this width.
pub fn is_within_width(box: BoundingBox, width: Int) -> Bool {
  box.x >= 0.0 and box.x + box.width <= F64(width)
}

// Whether all of this is inside a window of this size, with no scrolling.
pub fn is_in_view(tab: BrowserTab, target: Str, width: Int, height: Int) -> Bool {
  box = tab.bounding_box(target)
  is_within_width(box, width) and 0.0 <= box.y <= F64(height) - box.height
}

// Whether each table's cells and buttons are all inside the window, with no scrolling sideways.
pub fn tables_fit(tab: BrowserTab, width: Int) -> Bool {
  boxes = tab.bounding_boxes(css(".guest-table :is(td, td button)"))
  not boxes.is_empty()
    and boxes.all(box => is_within_width(box, width))
    and not tab.overflows_horizontally(css("html"))
    and not tab.overflows_horizontally(css(".guest-table:has(table[aria-label=Waiting])"))
}
