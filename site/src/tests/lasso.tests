import test_tabs { css, open_tab }
import ./helpers {
  court, east_from, figures, flights_set, landing, open_marks_lesson, south_from, state, verdict,
}

with test_tabs

test "a lasso adds its clues, and counts the flights on its rim but not those within" {
  tab = open_marks_lesson()
  tab.click(landing(1, 2))
  tab.click(court(1, 2))
  expect figures(tab) == ["−2", "0", "−2"]
  expect tab.texts(css(".rope .count")) == ["+1", "−1"]
  tab.click(court(1, 1))
  tab.click(court(2, 1))
  tab.click(south_from(2, 1))
  expect tab.is_visible("Lasso round 3 courts") and tab.is_visible("−2 + 0 − 1")
  expect figures(tab) == ["−3", "−1", "−2"]
  expect tab.is_visible("Left for 5 open flights")
  expect tab.count(css(".rope .strand")) == 8 and tab.count(css(".rope .awaited")) == 5
  expect verdict(tab).starts_with("The rope is slack")
    and tab.count(css(".reckoning .primary")) == 0
}

test "the rope round a hole counts a flight there counterclockwise" {
  tab = open_tab("/?puzzle=cloister-2")
  for row in 1..=3 {
    for column in 1..=3 {
      if (row, column) != (2, 2) { tab.click(court(row, column)) }
    }
  }

  expect figures(tab) == ["−3", "0", "−3"] and tab.is_visible("Left for 16 open flights")
  tab.click(east_from(2, 2))
  expect state(tab, east_from(2, 2)) == "climbs east"
  expect figures(tab) == ["−3", "−1", "−2"] and tab.is_visible("Left for 15 open flights")
}

test "a taut lasso sets its flights, as one change" {
  tab = open_marks_lesson()
  tab.click(court(2, 2))
  expect verdict(tab) == "The rope is taut. Every open flight must climb as you follow the rope."
  tab.click("Set those 4 flights")
  sides = [east_from(2, 2), south_from(2, 3), east_from(3, 2), south_from(2, 2)]
  expect sides.map(side => state(tab, side))
    == ["climbs east", "climbs south", "climbs west", "climbs north"]
  expect tab.count(css(".rope .strand")) == 0
  tab.click("Undo")
  expect flights_set(tab) == 0
}

test "the verdict follows the flights as they're set" {
  tab = open_marks_lesson()
  tab.click(landing(1, 2))
  tab.click(court(1, 2))
  expect verdict(tab) == "The rope is taut. Every open flight must descend as you follow the rope."
  tab.double_click(south_from(1, 3))
  expect verdict(tab) == "The rope is taut. Its last flight must descend as you follow the rope."
  tab.click(east_from(2, 2))
  expect verdict(tab) == "It all adds up."
  tab.click(east_from(2, 2))
  expect verdict(tab).starts_with("This can’t add up") and figures(tab) == ["−2", "0", "−2"]
}

test "a second click takes a court out, and the whole lasso can be dropped" {
  tab = open_marks_lesson()
  for place in [court(1, 1), court(2, 2), court(1, 1)] { tab.click(place) }
  expect tab.attribute(court(1, 1), "aria-pressed") == "false"
  expect tab.attribute(court(2, 2), "aria-pressed") == "true"
  expect figures(tab) == ["+4", "0", "+4"]
  tab.click("Drop the lasso")
  expect figures(tab).is_empty()
}
