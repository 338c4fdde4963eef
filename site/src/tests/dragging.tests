import test_tabs { css, open_blank_tab, open_tab, wait }
import ../drawing/layout { pitch }
import ./helpers {
  court, east_from, flights_set, landing, move_over, open_marks_lesson, open_on_a_phone,
  put_finger_on, slide_finger_to, solve_by_hints, south_from, state,
}

with test_tabs

test "a drag along the walkways builds a climb, which is undone in one step" {
  tab = open_marks_lesson()
  move_over(tab, landing(2, 2))
  tab.pointer_down()
  for next in [landing(2, 3), landing(3, 3), landing(3, 2), landing(2, 2)] { move_over(tab, next) }
  tab.pointer_up()
  expect state(tab, court(2, 2)) == "clue +4, met" and flights_set(tab) == 4
  move_over(tab, landing(1, 2))
  expect flights_set(tab) == 4
  tab.drag(landing(3, 2), landing(3, 1))
  tab.click("Undo")
  expect flights_set(tab) == 4
  tab.click("Undo")
  expect flights_set(tab) == 0
}

test "the end of a swipe isn't taken for a click, but the next click is" {
  tab = open_marks_lesson()
  tab.drag(east_from(3, 1), landing(3, 1))
  expect state(tab, east_from(3, 1)) == "climbs west"
  tab.click(east_from(3, 1))
  expect state(tab, east_from(3, 1)) == "level"
}

test "a drag across courts throws a new lasso, and builds nothing" {
  tab = open_marks_lesson()
  tab.click(court(1, 1))
  tab.drag(court(2, 1), court(2, 2))
  expect tab.is_visible("−1 + 4") and tab.is_visible("Lasso round 2 courts")
  expect flights_set(tab) == 0
}

test "on a phone, a touch that's canceled keeps what it built, and ends its stroke" {
  tab = open_on_a_phone("/?puzzle=lesson-3", 390, 800)
  put_finger_on(tab, landing(3, 1))
  slide_finger_to(tab, landing(3, 2))
  tab.cancel_touch()
  tab.tap(south_from(1, 3))
  expect state(tab, east_from(3, 1)) == "climbs east" and flights_set(tab) == 2
  tab.click("Undo")
  expect flights_set(tab) == 1
}

test "a second finger ends a drag, and what that had built is one step of Undo" {
  tab = open_on_a_phone("/?puzzle=labyrinth-2", 360, 740)
  put_finger_on(tab, landing(1, 1))
  slide_finger_to(tab, landing(1, 3))
  put_finger_on(tab, court(4, 4), finger: 2)
  tab.finger_up(finger: 2)
  slide_finger_to(tab, landing(1, 5))
  tab.finger_up()
  for column in 1..=2 { expect state(tab, east_from(1, column)) == "climbs east" }
  expect flights_set(tab) == 2 and tab.count(css(".reckoning")) == 0
  tab.click("Undo")
  expect flights_set(tab) == 0 and tab.is_disabled("Undo")
}

test "neither of two fingers builds anything, even when the other has lifted" {
  tab = open_blank_tab()
  tab.add_touch_screen()
  tab.visit("/?puzzle=lesson-3")
  put_finger_on(tab, landing(3, 1))
  put_finger_on(tab, landing(1, 3), finger: 2)
  slide_finger_to(tab, landing(3, 2))
  tab.finger_up()
  slide_finger_to(tab, landing(2, 3), finger: 2)
  tab.finger_up(finger: 2)
  expect flights_set(tab) == 0 and tab.is_disabled("Undo")
}

// What may happen between a press and its release.
type Interruption = nothing | help | win_here | win_in_another_tab

test "however a drag ended, a pointer with no button down changes nothing" {
  set_time_limit(120s)
  tab = open_tab("/?puzzle=lesson-4")
  tab.set_frame_rate(10)
  solve_by_hints(tab)
  won = tab.stored(:unsent, "timed-progress")
  tab.click("Undo")
  wait(1s)
  move_over(tab, each(landing(1, 1), court(1, 1)))
  tab.pointer_down()
  interruption = each(Interruption.all)
  match interruption {
    :nothing => tab.hover(css("h1"))
    :help => tab.press("?")
    :win_here => tab.press("ctrl+shift+z")
    :win_in_another_tab => tab.store(:unsent, "timed-progress", won)
  }

  wait(2s)
  tab.hover(css(if interruption == :help { "dialog h2" } else { "h1" }))
  tab.pointer_up()
  if interruption == :help { tab.press("escape") }
  tab.click("Start over")

  // A board that was won is still swinging back the first time round, and is flat the second.
  for _ in 0..2 {
    for (x, y) in [(0.0, 0.0), (1.0, 0.0), (1.0, 1.0), (1.5, 0.5), (0.5, 0.5)] {
      tab.point_at(css(".board"), x * pitch, y * pitch)
    }

    expect flights_set(tab) == 0 and tab.count(css(".reckoning")) == 0
    wait(1s)
  }
}
