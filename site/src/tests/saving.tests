import json
import test_tabs { BrowserTab, TabStorageArea, css, open_blank_tab, open_tab, wait }
import ../rules/progress { Progress }
import ./helpers {
  choose, court, east_from, flights_set, jottings, landing, level_shown, open_marks_lesson,
  solve_by_hints, south_from, state,
}

with test_tabs

// Its time is an hour after the page's clock starts, so it's later than all that the tab has saved.
fn save_in_another_tab(tab: BrowserTab, text: Str, is_heard: Bool) {
  var saved = json.decode<Progress>(text)
  saved.last_level_time = 1_803_895_200_000
  for id in saved.boards.keys() { saved.board_times[id] = saved.last_level_time }
  tab.store(:unsent, "timed-progress", json.encode(saved), is_heard: is_heard)
}

test "a first visit, or a link to no puzzle, opens the first lesson" {
  for address in ["/", "/?puzzle=abbey-99"] { expect level_shown(open_tab(address)) == "Lesson 1" }
}

test "each level keeps its own stairs, and no lasso or undo comes along to another" {
  tab = open_tab("/?puzzle=labyrinth-2")
  tab.click(east_from(7, 6))
  tab.click(court(6, 6))
  choose(tab, "Lesson 1, new")
  expect tab.texts(css(".board .clue")) == ["+4"] and tab.address().ends_with("?puzzle=lesson-1")
  expect flights_set(tab) == 0 and tab.is_disabled("Undo") and tab.count(css(".strand")) == 0
  choose(tab, "Labyrinth 2, begun")
  expect state(tab, east_from(7, 6)) == "climbs east" and flights_set(tab) == 1
}

test "a later visit goes on where the last left off, after its drags, undos and redos" {
  tab = open_marks_lesson()
  tab.drag(landing(3, 1), landing(3, 3))
  tab.reload()
  expect flights_set(tab) == 2
  tab.click(landing(1, 2))
  tab.click("Undo")
  tab.visit("/")
  expect level_shown(tab) == "Lesson 3" and flights_set(tab) == 2
  for target in [landing(1, 2), "Undo", "Redo"] { tab.click(target) }
  tab.reload()
  expect flights_set(tab) == 5
}

test "choosing the level that a link opened makes it the one that a later visit opens" {
  tab = open_tab("/?puzzle=cloister-2")
  choose(tab, "Cloister 2, new")
  tab.visit("/")
  expect level_shown(tab) == "Cloister 2"
}

test "however a tab came to its level, a choice goes in the address and is remembered" {
  tab = open_tab(each("/", "/?puzzle=lesson-1", "/?puzzle=abbey-99"))
  tab.press_in(east_from(1, 1), "enter")
  saved = `{"boards":{"lesson-1":"u...","lesson-2":"d......"},"solved":[],"last_level":"lesson-3"}`
  save_in_another_tab(tab, saved, is_heard: each(true, false))
  (number, slope) = each((1, "climbs east"), (2, "climbs west"))
  tab.click(css("#choose"))
  tab.click(css("[aria-label^='Lesson {number},']"))
  expect tab.address().ends_with("?puzzle=lesson-{number}")

  // Undo starts afresh only if the level changed.
  expect tab.is_enabled("Undo") == (number == 1)
  tab.visit("/")
  expect level_shown(tab) == "Lesson {number}" and state(tab, east_from(1, 1)) == slope
}

test "a level that was solved stays ticked after starting over" {
  tab = open_tab("/")
  tab.click(court(1, 1))
  tab.click("Set those 4 flights")
  tab.click("Start over")
  tab.click(css("#choose"))
  expect tab.is_visible("Lesson 1, solved") and tab.is_visible("Lesson 2, new")
  expect tab.texts(css(".score")) == ["1 of 5", "0 of 20", "0 of 20", "0 of 20", "0 of 20"]
}

test "two tabs on one level share its stairs, and one on another level is left alone" {
  (first, second) = (open_marks_lesson(), open_marks_lesson())
  other = open_tab("/?puzzle=cloister-1")
  other.click(east_from(1, 1))
  first.click(east_from(3, 1))
  second.click(landing(1, 2))
  wait(1s)
  expect flights_set(first) == 4 and flights_set(second) == 4 and first.is_disabled("Undo")
  expect level_shown(other) == "Cloister 1" and flights_set(other) == 1 and other.is_enabled("Undo")
}

// Players' browsers hold text like this. Writing and reading could change together, and still pass
// every round trip.
test "a game that's saved in the untimed format opens as it was left" {
  tab = open_blank_tab()
  saved = `{"boards":{"lesson-3":"du.u.....dl."},"solved":["abbey-2"],"last_level":"lesson-3"}`
  tab.store(:local, "progress", saved)
  tab.visit("/")
  expect level_shown(tab) == "Lesson 3" and flights_set(tab) == 5
  flights = [east_from(1, 1), south_from(1, 1), south_from(1, 2), south_from(2, 3), east_from(3, 1)]
  expect flights.map(flight => state(tab, flight))
    == ["climbs west", "climbs south", "climbs south", "climbs north", "level"]
  tab.click(css("#choose"))
  expect tab.is_visible("Abbey 2, solved") and tab.is_visible("Lesson 3, begun")
}

test "a game that's saved in the timed format opens as it was left, even beside an untimed save" {
  tab = open_tab("/")
  saved = `{"boards":{"lesson-2":"d.....l"},"solved":["abbey-2"],"last_level":"lesson-2",`
    + `"board_times":{"lesson-1":1799000000000,"lesson-2":1799000000001},`
    + `"last_level_time":1799000000001}`
  tab.store(:unsent, "timed-progress", saved, is_heard: false)
  tab.store(:local, "progress", `{"boards":{"lesson-1":"u..."}}`, is_heard: false)
  tab.reload()
  expect level_shown(tab) == "Lesson 2" and flights_set(tab) == 2
  tab.click(css("#choose"))
  expect tab.is_visible("Abbey 2, solved") and tab.is_visible("Lesson 1, new")
}

test "a game that's saved in the jotted format opens as it was left" {
  tab = open_tab("/")
  saved = `{"boards":{"lesson-4":"u......","lesson-4/jotted":"u...... lu.d..l"},`
    + `"board_times":{"lesson-4":1799000000000,"lesson-4/jotted":1799000000000}}`
  tab.store(:unsent, "timed-progress", saved, is_heard: false)
  tab.visit("/?puzzle=lesson-4")
  expect flights_set(tab) == 1 and jottings(tab) == 3
  tab.press_in(east_from(1, 1), "backspace")
  expect [east_from(1, 1), south_from(1, 1), south_from(1, 2)].map(flight => state(tab, flight))
    == ["open, can’t be level", "open, can’t climb south", "open, can’t climb north"]
}

// A tab on the timed format can't save at all over a field that it doesn't know.
test "a save with jottings has just the fields of the timed format" {
  tab = open_tab("/?puzzle=lesson-1")
  tab.click("Pencil")
  tab.press_in(east_from(1, 1), "enter")
  text = tab.stored(:unsent, "timed-progress") else panic("it saved")
  time = json.decode<Progress>(text).last_level_time
  expect text.replace("{time}", "T")
    == `{"boards":{"lesson-1/jotted":".... u..."},"solved":[],"last_level":"lesson-1",`
      + `"board_times":{"lesson-1":T,"lesson-1/jotted":T},"last_level_time":T}`
}

test "a tab on the timed format takes the jottings only from the level that it moves on" {
  tab = open_tab("/?puzzle=lesson-1")
  tab.click("Pencil")
  tab.press_in(east_from(1, 1), "enter")
  moved_on = each("lesson-1", "lesson-2")
  var saved = json.decode<Progress>(tab.stored(:unsent, "timed-progress") else panic("it saved"))
  saved.boards[moved_on] = if moved_on == "lesson-1" { "...u" } else { "......u" }
  saved.board_times[moved_on] = saved.last_level_time + 1
  tab.store(:unsent, "timed-progress", json.encode(saved))
  wait(1s)
  for shown in [tab, open_tab("/")] {
    expect (flights_set(shown), jottings(shown))
      == if moved_on == "lesson-1" { (1, 0) } else { (0, 1) }
  }
}

test "a move keeps what another tab saved a moment before, which this one hasn't heard of yet" {
  tab = open_marks_lesson()
  saved = `{"boards":{"lesson-1":"udud"},"solved":["lesson-1"],"last_level":"lesson-1"}`
  save_in_another_tab(tab, saved, is_heard: false)
  tab.click(east_from(3, 1))
  expect flights_set(tab) == 1 and tab.is_enabled("Undo")
  tab.reload()
  expect state(tab, east_from(3, 1)) == "climbs east"
  choose(tab, "Lesson 1, solved")
  expect flights_set(tab) == 4
}

test "if two tabs move on one level at once, the later board stands, and a win still counts" {
  tab = open_tab("/?puzzle=lesson-1")
  saved = `{"boards":{"lesson-1":"udud"},"solved":["lesson-1"],"last_level":"lesson-1"}`
  save_in_another_tab(tab, saved, is_heard: false)
  tab.click(east_from(2, 1))
  wait(1s)
  expect flights_set(tab) == 1 and state(tab, east_from(2, 1)) == "climbs east"
  tab.reload()
  expect flights_set(tab) == 1 and state(tab, east_from(2, 1)) == "climbs east"
  tab.click(css("#choose"))
  expect tab.is_visible("Lesson 1, solved")
}

test "opening a level doesn't wipe what another tab has just built there" {
  tab = open_tab("/?puzzle={each("lesson-3", "lesson-1")}")
  tab.click(css("#choose"))
  saved = `{"boards":{"lesson-1":"ud.."},"solved":[],"last_level":"lesson-1"}`
  save_in_another_tab(tab, saved, is_heard: false)
  tab.click("Lesson 1, new")
  expect flights_set(tab) == 2
  tab.reload()
  expect flights_set(tab) == 2
}

test "what was played while nothing could be saved lasts the visit, and is saved once it can be" {
  tab = open_tab("/")
  tab.set_storage_full(true)
  solve_by_hints(tab)
  choose(tab, "Lesson 2, new")
  tab.click(east_from(1, 1))
  choose(tab, "Lesson 1, solved")
  expect flights_set(tab) == 4
  tab.set_storage_full(false)
  choose(tab, "Lesson 2, begun")
  tab.reload()
  expect flights_set(tab) == 1
  choose(tab, "Lesson 1, solved")
}

test "the game plays on if what was saved is damaged, or nothing can be saved" {
  tab = open_tab("/")
  (area, key) = each((TabStorageArea.local, "progress"), (TabStorageArea.unsent, "timed-progress"))
  tab.store(area, key, "\{oops", is_heard: false)
  tab.visit("/")
  tab.set_storage_full(true)
  tab.click(east_from(1, 1))
  expect level_shown(tab) == "Lesson 1" and flights_set(tab) == 1
}
