// Each lesson is played just as its words say.
import test_tabs { BrowserTab, css, open_tab }
import ./helpers { court, east_from, landing, level_shown, south_from, state }

with test_tabs

fn open_lesson(number: Int, title: Str) -> BrowserTab {
  tab = open_tab("/?puzzle=lesson-{number}")
  expect tab.texts(css(".lesson h2")) == [title]
  tab
}

fn climb(tab: BrowserTab, path: [(Int, Int)]) {
  for i in 1..path.size {
    tab.drag(landing(path[i - 1].0, path[i - 1].1), landing(path[i].0, path[i].1))
  }
}

test "the first lesson is a clockwise drag" {
  tab = open_lesson(1, "Climb for ever")
  expect tab.count(css(".miniature .monk")) == 6
  climb(tab, [(1, 1), (1, 2), (2, 2), (2, 1), (1, 1)])
  tab.click("On to Lesson 2")
  expect level_shown(tab) == "Lesson 2" and tab.count(css(".miniature")) == 0
}

test "in the second lesson, the shared flight counts against the neighbor" {
  tab = open_lesson(2, "Up for one, down for the other")
  climb(tab, [(1, 1), (1, 2), (2, 2), (2, 1), (1, 1)])
  tab.click(court(1, 2))
  expect tab.texts(css(".reckoning dd")) == ["+2", "−1", "+3"]
  climb(tab, [(1, 2), (1, 3), (2, 3), (2, 2)])
  expect tab.is_visible("On to Lesson 3")
}

test "the third lesson has one level flight, which takes three taps" {
  tab = open_lesson(3, "Peaks and pits")
  for mark in [landing(1, 2), landing(2, 1)] { tab.click(mark) }
  climb(tab, [(2, 2), (2, 3), (3, 3), (3, 2), (2, 2)])
  climb(tab, [(2, 3), (1, 3)])
  for _ in 0..3 { tab.click(east_from(3, 1)) }
  expect tab.is_visible("On to Lesson 4") and tab.count(css(".flight[data-slope=level]")) == 1
}

test "in the fourth lesson, neither court is taut alone, but both together are" {
  tab = open_lesson(4, "The lasso")
  for place in [court(1, 1), court(1, 2)] {
    tab.click(place)
    expect tab.count(css(".rope.slack")) == 1
    tab.click(place)
  }

  tab.drag(court(1, 1), court(1, 2))
  expect tab.is_visible("3 + 3") and tab.is_visible("Set those 6 flights")
}

test "the fifth lesson needs a lasso of three courts after its peak" {
  tab = open_lesson(5, "Find the taut rope")
  tab.click(landing(1, 1))
  tab.click("Hint")
  expect tab.is_visible("Lasso round 3 courts")
}

test "the help opens from its button or its key, and the board's keys do nothing behind it" {
  tab = open_tab("/?puzzle=cloister-1")
  expect tab.count(css("aside .legend li")) == 7
  tab.click(south_from(1, 1))
  tab.click("How to play")
  tab.press("ctrl+z")
  tab.press("escape")
  expect tab.count(css("dialog")) == 0 and state(tab, south_from(1, 1)) == "climbs south"
  tab.press("?")
  expect tab.has_text(css("dialog"), "Drop the lasso")
}
