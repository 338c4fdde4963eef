// Opening a link that has a board in it.
import test_tabs { BrowserTab, css, open_tab, wait }
import ./helpers {
  Snapshot, choose, court, crash, drag_through, east_from, flights_set, is_pencil_on, jottings,
  level_shown, middle_flight, recover, solve_by_hints, state,
}

with test_tabs

// The flight east from landing 1, 1 climbs east, and the middle flight can't be level.
const link = "/?puzzle=lesson-4&b=4baamaaa"
const plain = "/?puzzle=lesson-4"
const way_back = "Back to my own board"

fn shows_the_links_board(tab: BrowserTab) -> Bool {
  state(tab, east_from(1, 1)) == "climbs east"
    and state(tab, middle_flight()) == "open, can’t be level"
    and (flights_set(tab), jottings(tab)) == (1, 1)
}

// The player's own board has the two bottom flights set.
fn play_own_board() -> BrowserTab {
  tab = open_tab(plain)
  for column in 1..=2 { tab.press_in(east_from(2, column), "0") }
  tab
}

fn shows_own_board(tab: BrowserTab) -> Bool {
  [1, 2].all(column => state(tab, east_from(2, column)) == "level")
    and (flights_set(tab), jottings(tab)) == (2, 0)
}

fn note(tab: BrowserTab) -> Text { tab.texts(css(".link-note p")).join("") }

test "a link's board opens with nothing to undo, and stays until there's a move" {
  tab = open_tab(link)
  expect shows_the_links_board(tab) and tab.is_disabled("Undo") and not is_pencil_on(tab)
  expect note(tab) == "This board came from a link. Play on, and it’s saved as usual."
  tab.click(court(1, 2))
  tab.click("Hint")
  expect tab.stored_keys(:unsent).is_empty()
  choose(tab, "Lesson 4, new")
  expect shows_the_links_board(tab)
  tab.reload()
  expect shows_the_links_board(tab) and tab.address() == link
}

test "a move saves the link's board, and a reload doesn't take the move back" {
  tab = open_tab(link)
  tab.press_in(east_from(1, 2), "enter")
  expect tab.address() == plain and note(tab) == "" and tab.is_focused(east_from(1, 2))
  tab.reload()
  for shown in [tab, open_tab("/")] {
    expect level_shown(shown) == "Lesson 4" and (flights_set(shown), jottings(shown)) == (2, 1)
  }
}

test "a first move that's a drag runs to its end, and is undone in one step" {
  tab = open_tab(link)
  drag_through(tab, [(1, 2), (1, 3), (2, 3), (2, 1)])
  expect flights_set(tab) == 5
  tab.click("Undo")
  expect shows_the_links_board(tab) and tab.is_disabled("Undo")
}

test "looking at a link leaves the player's own board as it was, in every tab" {
  own = play_own_board()
  saved = Snapshot.of(own)
  tab = open_tab(link)
  tab.click("Hint")
  wait(1s)
  expect shows_the_links_board(tab) and note(tab).contains("replaces your own board")
  expect Snapshot.of(tab) == saved and shows_own_board(own) and own.is_enabled("Undo")
  choose(tab, "Lesson 2, new")
  expect flights_set(tab) == 0 and note(tab) == "" and tab.address() == "/?puzzle=lesson-2"
  choose(tab, "Lesson 4, begun")
  expect shows_own_board(tab)
}

test "the player's own board is one Undo behind the link's, even after a move" {
  play_own_board().close()
  tab = open_tab(link)
  if each(true, false) {
    tab.click(each("Start over", east_from(1, 2)))
    tab.click("Undo")
    expect shows_the_links_board(tab)
    tab.click("Undo")
  } else {
    tab.press_in(way_back, "enter")
    expect tab.count(css("#board :focus")) == 1
  }

  expect shows_own_board(tab) and tab.is_disabled("Undo") and tab.is_enabled("Redo")
  tab.reload()
  expect shows_own_board(tab)
}

test "going back to the player's own board ends the link, and Redo brings just its board again" {
  tab = open_tab(plain)
  tab.click(east_from(2, 1))
  tab.visit(link)
  tab.click(way_back)
  expect state(tab, east_from(2, 1)) == "climbs east"
    and (flights_set(tab), jottings(tab)) == (1, 0)
  expect note(tab) == "" and tab.address() == plain
  tab.click("Redo")
  expect shows_the_links_board(tab) and note(tab) == ""
  tab.reload()
  expect shows_the_links_board(tab) and tab.is_disabled("Undo") and tab.is_disabled("Redo")
}

test "before a move, the note says how long Undo can bring the player's own board back" {
  play_own_board().close()
  tab = open_tab(link)
  expect note(tab)
    == "This board came from a link. A move replaces your own board. "
      + "Undo gets that back only until you reload, close the tab or change puzzle. Then it’s lost."
  tab.click(east_from(1, 2))
  for _ in 0..2 { tab.click("Undo") }
  expect shows_own_board(tab)
}

// What a player may do in a tab after their first move, and what the note would call it.
table Sequel      | words: Str {
  reload          | "reload"
  close           | "close the tab"
  change_puzzle   | "change puzzle"
  choose_it_again | "choose"
  switch_tabs     | "switch"
  read_the_help   | "help"
  start_over      | "start over"
}

test "whatever follows a move, the player's own board is lost just if the note warned of that" {
  play_own_board().close()
  var tab = open_tab(link)
  warning = note(tab)
  tab.click(east_from(1, 2))
  sequel = each(Sequel.all)
  match sequel {
    :reload => tab.reload()
    :close => {
      tab.close()
      tab = open_tab(plain)
    }
    :change_puzzle => for label in ["Lesson 2, new", "Lesson 4, begun"] { choose(tab, label) }
    :choose_it_again => choose(tab, "Lesson 4, begun")
    :switch_tabs => {
      tab.hide()
      wait(1h)
      tab.show()
    }
    :read_the_help => for target in ["How to play", "Close"] { tab.click(target) }
    :start_over => tab.click("Start over")
  }

  while tab.is_enabled("Undo") { tab.click("Undo") }
  expect shows_own_board(tab) == not warning.contains(sequel.words)
}

test "Undo reaches the player's own board from 1,000 steps away, and no further" {
  set_time_limit(240s)
  play_own_board().close()
  tab = open_tab(link)
  tab.set_frame_rate(2)
  moves = each(999, 1000)
  for _ in 0..moves { tab.press_in(east_from(1, 2), "enter") }
  for _ in 0..1000 { tab.press("ctrl+z") }
  expect tab.is_disabled("Undo") and shows_own_board(tab) == (moves == 999)
}

test "a link to the very board that the player has replaces nothing" {
  tab = open_tab(link)
  for target in ["Start over", "Undo"] { tab.click(target) }
  tab.visit(link)
  expect shows_the_links_board(tab) and tab.is_disabled("Undo") and not tab.is_visible(way_back)
}

test "a link's board outlasts another tab's moves and a recovery, and Undo has their latest" {
  tab = if each(true, false) {
    looking = open_tab(link)
    _ = play_own_board()
    wait(1s)
    looking
  } else {
    before = play_own_board()
    latest = Snapshot.of(before)
    crash(before, Snapshot {})
    after = open_tab(link)
    recover(after, latest)
    after
  }

  expect shows_the_links_board(tab)
  tab.click(way_back)
  expect shows_own_board(tab)
}

test "a puzzle that was solved shows the link's board, and stays on the solved list" {
  tab = open_tab(plain)
  solve_by_hints(tab)
  tab.visit(link)
  expect shows_the_links_board(tab)
  tab.click(east_from(1, 2))
  choose(tab, "Lesson 4, solved")
  expect flights_set(tab) == 2
}

test "a board that can't be read opens as a plain link would, and the page says so" {
  play_own_board().close()
  tab = open_tab(
    each(
      "{plain}&b=4baamaa",
      "{plain}&b=",
      "{plain}&b",
      "{plain}&b=4baamaaaa",
      "{plain}&b=4baa%ffaaa",
      "{plain}&b=2baamaaa",
      "/?puzzle=lesson-9&b=4baamaaa",
      "/?b=4baamaaa",
    )
  )

  expect shows_own_board(tab) and tab.is_disabled("Undo")
  expect note(tab).starts_with("The page couldn’t read the board")
  tab.click(east_from(1, 1))
  expect note(tab) == "" and flights_set(tab) == 3 and tab.address() == plain
}

test "choosing the same puzzle takes a board that can't be read out of the address" {
  tab = open_tab(plain)
  tab.click(east_from(2, 1))
  tab.visit("{plain}&b=4baamaa")
  expect note(tab).starts_with("The page couldn’t read the board")
  choose(tab, "Lesson 4, begun")
  expect note(tab) == "" and tab.address() == plain
  expect state(tab, east_from(2, 1)) == "climbs east" and tab.is_disabled("Undo")
}

test "what a chat adds to the end of a link does no harm" {
  expect shows_the_links_board(open_tab(link + each("&utm_source=chat", "#top")))
}
