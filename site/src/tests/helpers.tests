// What the page tests share. Rows and columns count from 1 here, as they do in the labels.
import test_tabs { BrowserTab, css, open_tab }

// Its clues are 0 and -2, over -1 and 4. Landing 1, 2 is a pit, and landing 2, 1 is a peak.
pub fn open_marks_lesson() -> BrowserTab { open_tab("/?puzzle=lesson-3") }

pub fn east_from(row: Int, column: Int) -> Text {
  labeled("Flight east from landing {row}, {column}:")
}

pub fn south_from(row: Int, column: Int) -> Text {
  labeled("Flight south from landing {row}, {column}:")
}

pub fn court(row: Int, column: Int) -> Text { labeled("Court {row}, {column}:") }
pub fn landing(row: Int, column: Int) -> Text { labeled("Landing {row}, {column}") }

fn labeled(start: Str) -> Text { css("[aria-label^='{start}']") }

// What a place's label says after its name, such as "climbs east".
pub fn state(tab: BrowserTab, place: Str) -> Text {
  label = tab.attribute(place, "aria-label") else panic("every place has a label")
  label.cut_text(": ").1 else ""
}

pub fn flights_set(tab: BrowserTab) -> Int { tab.count(css(".board .flight[data-slope]")) }

// The label ends with how far the level has got, as in "Abbey 3, new".
pub fn choose(tab: BrowserTab, label: Str) {
  tab.click(css("#choose"))
  tab.click(label)
}

pub fn level_shown(tab: BrowserTab) -> Text { tab.texts(css("#choose")).join("") }

pub fn solve_by_hints(tab: BrowserTab) {
  while tab.is_enabled("Hint") {
    tab.click("Hint")
    tab.click(css("aside .primary"))
  }
}
