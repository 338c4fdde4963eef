// Copies of the progress that turn up late: an untimed save, and the one that a crash took.
import test_tabs { BrowserTab, css, open_blank_tab, open_tab, wait }
import ./helpers {
  Snapshot, choose, crash, east_from, flights_set, is_pencil_on, jottings, level_shown, recover,
  solve_by_hints, state,
}

with test_tabs

const untimed_save = `{"boards":{"lesson-1":"u...","lesson-2":"d......"},"solved":["lesson-3"],"last_level":"lesson-2"}`

fn open_untimed_save() -> BrowserTab {
  tab = open_blank_tab()
  tab.store(:local, "progress", untimed_save)
  tab.visit("/")
  tab
}

fn book_has(tab: BrowserTab, labels: [Str]) -> Bool {
  tab.click(css("#choose"))
  has_all = labels.all(label => tab.is_visible(label))
  tab.click("Close")
  has_all
}

fn turn(tab: BrowserTab, flight: Str) { tab.press_in(flight, "enter") }

test "an untimed save comes along, and doesn't come back after a start over" {
  tab = open_untimed_save()
  expect level_shown(tab) == "Lesson 2" and state(tab, east_from(1, 1)) == "climbs west"
  expect book_has(tab, ["Lesson 1, begun", "Lesson 3, solved"])
  tab.click("Start over")
  tab.reload()
  for shown in [tab, open_tab("/")] {
    expect level_shown(shown) == "Lesson 2" and flights_set(shown) == 0
    expect book_has(shown, ["Lesson 1, begun", "Lesson 2, new", "Lesson 3, solved"])
  }
}

test "an untimed save comes along even if nothing can be saved" {
  tab = open_blank_tab()
  tab.store(:local, "progress", untimed_save)
  tab.set_storage_full(true)
  for _ in 0..2 {
    tab.visit("/")
    expect level_shown(tab) == "Lesson 2" and flights_set(tab) == 1
  }
}

test "play in a tab that's still on the untimed format comes along, but not over timed play" {
  tab = open_untimed_save()
  turn(tab, east_from(1, 2))
  later = `{"boards":{"lesson-2":"lllllll","lesson-4":"uu....."},"solved":["lesson-5"],"last_level":"lesson-4"}`
  tab.store(:local, "progress", later, is_heard: each(true, false))
  tab.reload()
  expect level_shown(tab) == "Lesson 2" and flights_set(tab) == 2
  expect book_has(tab, ["Lesson 1, new", "Lesson 3, solved", "Lesson 4, begun", "Lesson 5, solved"])
}

test "once an untimed save has come along, a crash that loses it or takes it back loses nothing" {
  before = open_untimed_save()
  latest = Snapshot.of(before)
  var on_disk = Snapshot {}
  if each(true, false) {
    on_disk.texts[(:local, "progress")] = `{"boards":{"lesson-2":"u......"},"last_level":"abbey-1"}`
  }

  crash(before, on_disk)
  tab = open_tab("/")
  recover(tab, latest)
  for _ in 0..2 {
    expect level_shown(tab) == "Lesson 2" and state(tab, east_from(1, 1)) == "climbs west"
    expect book_has(tab, ["Lesson 1, begun", "Lesson 3, solved"])
    tab.reload()
  }
}

// Lesson 1 is won, and Cloister 1 gets three flights. The disk has only the first of those flights,
// and a visit to Lesson 1. Returns what the crash took.
fn play_and_crash() -> Snapshot {
  tab = open_tab("/?puzzle=cloister-1")
  turn(tab, east_from(1, 1))
  choose(tab, "Lesson 1, new")
  on_disk = Snapshot.of(tab)
  solve_by_hints(tab)
  choose(tab, "Cloister 1, begun")
  for column in 2..=3 { turn(tab, east_from(1, column)) }
  latest = Snapshot.of(tab)
  crash(tab, on_disk)
  latest
}

test "after a crash, the page comes to the last level played, unless its address names another" {
  latest = play_and_crash()
  (address, level, flights) = each(
    ("/", "Cloister 1", 3),
    ("/?puzzle=abbey-99", "Cloister 1", 3),
    ("/?puzzle=lesson-2", "Lesson 2", 0),
  )
  tab = open_tab(address)
  recover(tab, latest)
  expect level_shown(tab) == level and flights_set(tab) == flights
  expect book_has(tab, ["Lesson 1, solved", "Cloister 1, begun"])
}

test "a move that's made before the recovery stands, and all else is still recovered" {
  latest = play_and_crash()
  tab = open_tab("/")
  turn(tab, east_from(2, 1))
  recover(tab, latest)
  expect tab.is_enabled("Undo")
  for shown in [tab, open_tab("/")] {
    expect level_shown(shown) == "Lesson 1" and flights_set(shown) == 1
  }

  choose(tab, "Cloister 1, begun")
  expect flights_set(tab) == 3 and book_has(tab, ["Lesson 1, solved"])
}

test "choosing a level before the recovery doesn't make its old board the newest" {
  latest = play_and_crash()
  tab = open_tab("/")
  choose(tab, "Cloister 1, begun")
  expect flights_set(tab) == 1
  recover(tab, latest)
  expect flights_set(tab) == 3 and flights_set(open_tab("/")) == 3
}

test "another tab's play isn't taken for a recovery, and changes the level only at a reload" {
  (idle, other) = (open_tab("/"), open_tab("/?puzzle=lesson-2"))
  turn(other, east_from(1, 1))
  wait(1s)
  expect level_shown(idle) == "Lesson 1"
  idle.reload()
  expect level_shown(idle) == "Lesson 2"
}

test "a save in the timed format opens as it was, and jottings outlast a crash" {
  before = open_tab("/")
  saved = `{"boards":{"lesson-1":"udud","cloister-1":"u.d.l..................."},`
    + `"solved":["lesson-1"],"last_level":"cloister-1","last_level_time":1799000000001,`
    + `"board_times":{"lesson-1":1799000000000,"cloister-1":1799000000001}}`
  before.store(:unsent, "timed-progress", saved, is_heard: false)
  before.reload()
  expect [1, 2, 3].map(column => state(before, east_from(1, column)))
    == ["climbs east", "climbs west", "level"]
  expect flights_set(before) == 3 and jottings(before) == 0
  choose(before, "Lesson 1, solved")
  expect flights_set(before) == 4 and before.is_visible("On to Lesson 2")
  on_disk = Snapshot.of(before)
  choose(before, "Priory 1, new")
  before.click("Pencil")
  for column in [1, 2, 2] { turn(before, east_from(1, column)) }
  latest = Snapshot.of(before)
  crash(before, on_disk)

  tab = open_tab("/")
  recover(tab, latest)
  expect level_shown(tab) == "Priory 1" and not is_pencil_on(tab)
  expect book_has(tab, ["Priory 1, begun", "Cloister 1, begun", "Lesson 1, solved"])
  second = open_tab("/")
  expect jottings(tab) == 2 and jottings(second) == 2
  for (button, first, next) in [
    ("Start over", "open", "open"),
    ("Undo", "open, can’t climb east", "open, can’t climb west"),
  ] {
    tab.click(button)
    wait(1s)
    for shown in [tab, second] {
      expect state(shown, east_from(1, 1)) == first and state(shown, east_from(1, 2)) == next
    }
  }
}

test "a move that's made before the recovery isn't mixed with the recovered board" {
  jots_first = each(true, false)
  before = open_tab("/?puzzle=lesson-4")
  if jots_first { before.click("Pencil") }
  turn(before, east_from(1, 1))
  latest = Snapshot.of(before)
  crash(before, Snapshot {})
  tab = open_tab("/?puzzle=lesson-4")
  if not jots_first { tab.click("Pencil") }
  turn(tab, east_from(1, 2))
  recover(tab, latest)
  for shown in [tab, open_tab("/")] {
    expect state(shown, east_from(1, 1)) == "open"
    expect (flights_set(shown), jottings(shown)) == if jots_first { (1, 0) } else { (0, 1) }
  }
}
