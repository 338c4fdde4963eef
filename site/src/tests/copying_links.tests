// Copying a link to the board. Each is then opened in a browser that has never seen the page.
// A page test can't refuse the clipboard, so test/links.py does that.
import test_tabs { BrowserTab, css, open_tab }
import ./helpers {
  Snapshot, choose, court, drag_through, east_from, figures, flights_set, is_pencil_on, jottings,
  level_shown, middle_flight, open_lesson_4_with_pencil, solve_by_hints, state,
}

with test_tabs

const button = "Copy a link to this board"

// Each browser has its own host, so this leaves that out. test/links.py checks a whole link.
fn copy_link(tab: BrowserTab) -> Text {
  tab.click(button)
  expect tab.has_text(css(".toasts"), "Link copied.")
  link = tab.copied() else panic("nothing was copied")
  link.cut_text("page.test").1 else panic("{link} isn't a whole link")
}

fn open_afresh(link: Str) -> BrowserTab { open_tab(link, browser: link) }

fn labels(tab: BrowserTab) -> List<Text> {
  List.filled_by(84, i => {
    tab.attribute(css(".target:nth-child({i + 1} of [aria-label^=Flight])"), "aria-label") else ""
  })
}

fn says_it_is_unreadable(tab: BrowserTab) -> Bool {
  tab.has_text(css("aside"), "couldn’t read the board")
}

test "a link has the flights and jottings but no lasso, and copying it changes nothing" {
  tab = open_tab("/?puzzle=lesson-4")
  tab.click(east_from(1, 1))
  tab.click("Pencil")
  tab.right_click(middle_flight())
  tab.click(court(1, 2))
  saved = Snapshot.of(tab)
  link = copy_link(tab)
  expect link == "/?puzzle=lesson-4&b=4baamaaa" and tab.address() == "/?puzzle=lesson-4"
  expect figures(tab) == ["+3", "0", "+3"] and is_pencil_on(tab) and Snapshot.of(tab) == saved
  tab.click("Undo")
  expect (flights_set(tab), jottings(tab)) == (1, 0)

  friend = open_afresh(link)
  expect level_shown(friend) == "Lesson 4" and (flights_set(friend), jottings(friend)) == (1, 1)
  expect state(friend, east_from(1, 1)) == "climbs east"
  expect state(friend, middle_flight()) == "open, can’t be level"
  expect figures(friend).is_empty() and not is_pencil_on(friend)
  expect not says_it_is_unreadable(friend) and copy_link(friend) == link
  friend.click("Hint")
  expect friend.is_visible("Rub out that jotting")

  misfit = open_afresh(link.replace("lesson-4", "abbey-3"))
  expect level_shown(misfit) == "Abbey 3" and misfit.is_disabled("Start over")
  expect says_it_is_unreadable(misfit)
}

test "a link has wrong flights and hidden jottings too" {
  tab = open_lesson_4_with_pencil()
  for _ in 0..2 { tab.click(middle_flight()) }
  tab.click("Pencil")
  for _ in 0..3 { tab.click(middle_flight()) }
  for _ in 0..2 { tab.click(east_from(1, 1)) }
  friend = open_afresh(copy_link(tab))
  expect state(friend, middle_flight()) == "level"
    and state(friend, east_from(1, 1)) == "climbs west"
  expect flights_set(friend) == 2 and friend.count(css("#board .jotting")) == 0
  friend.click(middle_flight())
  expect state(friend, middle_flight()) == "open, can’t climb north"
}

test "a Labyrinth's link is short, can be played on from, and is refused if it's cut short" {
  set_time_limit(120s)
  plain = "/?puzzle=labyrinth-1"
  tab = open_tab(plain)
  tab.click("Pencil")
  drag_through(tab, [(1, 1), (7, 1), (7, 7), (1, 7), (1, 1)])
  link = copy_link(tab)
  expect link.starts_with(plain) and link.size <= plain.size + 200
  expect link[link.size - 1] is 'a'..='z' | '0'..='9'

  friend = open_afresh(link)
  expect jottings(friend) == 24 and labels(friend) == labels(tab)
  friend.click(east_from(2, 2))
  friend.visit("/")
  expect state(friend, east_from(2, 2)) == "climbs east"
  expect (flights_set(friend), jottings(friend)) == (1, 24) and level_shown(friend) == "Labyrinth 1"
  choose(friend, "Labyrinth 1, begun")

  cut = open_afresh(link[..link.size - 1])
  expect level_shown(cut) == "Labyrinth 1" and cut.is_disabled("Start over")
  expect says_it_is_unreadable(cut)
}

test "an empty or a solved board gives the plain link, whatever else is saved or in the address" {
  tab = open_tab("/?from=a-friend#top")
  solve_by_hints(tab)
  link = copy_link(tab)
  expect link == "/?puzzle=lesson-1" and tab.has_text(css(".toasts"), "opens the puzzle unsolved")
  choose(tab, "Abbey 3, new")
  expect copy_link(tab) == "/?puzzle=abbey-3"
  friend = open_afresh(link)
  expect flights_set(friend) == 0 and friend.count(css(".link-note")) == 0
  choose(friend, "Lesson 1, new")
}

test "How to play mentions the button" {
  tab = open_tab("/")
  tab.click("How to play")
  expect tab.has_text(css("dialog"), button)
}
