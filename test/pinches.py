#!/usr/bin/env python3
"""Pinches an emulated phone. A page test can't see the zoom, or keep it once the fingers lift."""
import random
import time

from chromium import Tab, labeled, run_in_fresh_browsers, serve_site
from page import tool

SITE = serve_site()
WIDTH, HEIGHT = 360, 740


def open_on_a_phone(browser):
    tab = Tab(browser, f"{SITE}/?puzzle=labyrinth-2")
    tab.call("Emulation.setDeviceMetricsOverride", width=WIDTH, height=HEIGHT, deviceScaleFactor=2, mobile=True)
    tab.call("Emulation.setTouchEmulationEnabled", enabled=True, maxTouchPoints=5)
    settle(tab)
    return tab


def settle(tab):
    tab.evaluate("new Promise(done => requestAnimationFrame(() => requestAnimationFrame(done)))")


def zoom(tab):
    return tab.evaluate("visualViewport.scale")


# Where the middle of each place that's in sight is on the screen, by its name.
SPOTS = """Object.fromEntries([...document.querySelectorAll('.target')].flatMap(place => {
  const box = place.querySelector('.shape').getBoundingClientRect(), view = visualViewport
  const x = box.x + box.width / 2 - view.offsetLeft, y = box.y + box.height / 2 - view.offsetTop
  const is_in_sight = 0 < x && x < view.width && 0 < y && y < view.height
  return is_in_sight ? [[place.ariaLabel.split(':')[0], [x * view.scale, y * view.scale]]] : []
}))"""


class Hand:
    def __init__(self, tab):
        self.tab = tab
        self.fingers = {}

    def send(self, kind, fingers):
        # Chromium takes a touch in the page's pixels, which are larger than the screen's once it's zoomed.
        scale = zoom(self.tab)
        points = [{"id": finger, "x": x / scale, "y": y / scale} for finger, (x, y) in fingers.items()]
        self.tab.call("Input.dispatchTouchEvent", type=kind, touchPoints=points)
        settle(self.tab)

    def land(self, finger, spot):
        self.fingers[finger] = spot
        self.send("touchStart", self.fingers)

    def slide(self, ends, steps=8):
        for steps_left in range(steps, 0, -1):
            for finger, end in ends.items():
                self.fingers[finger] = [at + (to - at) / steps_left for at, to in zip(self.fingers[finger], end)]
            self.send("touchMove", self.fingers)

        # Otherwise the page would be flung, and the next touch would only stop it.
        time.sleep(0.15)

    def lift(self, *fingers):
        for finger in fingers:
            self.send("touchEnd", {finger: self.fingers.pop(finger)})

    def tap(self, spot):
        self.land(1, spot)
        self.lift(1)

    def drag(self, start, end):
        self.land(1, start)
        self.slide({1: end})
        self.lift(1)


def spread(tab):
    hand, spots = Hand(tab), tab.evaluate(SPOTS)
    (left, y), (right, _) = spots["Landing 4, 4"], spots["Landing 4, 5"]
    hand.land(1, (left, y))
    hand.land(2, (right, y))
    hand.slide({1: (left - 95, y), 2: (right + 95, y)}, steps=20)
    hand.lift(1, 2)


def changes(tab):
    """The labels of the flights that are set or jotted, and of the courts in the lasso."""
    changed = "#board :is([aria-label^=Flight]:not([aria-label$=open]), [aria-pressed=true])"
    return tab.evaluate(f"[...document.querySelectorAll({changed!r})].map(place => place.ariaLabel)")


def a_pinch_zooms_and_changes_nothing(browser):
    for has_pencil in [True, False]:
        tab = open_on_a_phone(browser)
        if has_pencil:
            tab.click(tool(tab, "Pencil"))
        spread(tab)
        assert changes(tab) == [], changes(tab)
        assert zoom(tab) > 1.5, zoom(tab)
        tab.expect(tool(tab, "Undo") + "[aria-disabled=true]")

    Hand(tab).tap(tab.evaluate(SPOTS)["Flight east from landing 4, 4"])
    tab.expect("#board .flight[data-slope]")
    assert changes(tab) == ["Flight east from landing 4, 4: climbs east"], changes(tab)


def a_right_click_by_one_finger_turns_a_flight_but_one_by_two_does_not(browser):
    """Android sends one for a long press, and Windows for a tap by two fingers. This browser sends neither."""
    tab = open_on_a_phone(browser)
    flight, hand, spots = "Flight east from landing 1, 1", Hand(tab), tab.evaluate(SPOTS)
    right_click = "new PointerEvent('contextmenu', {bubbles: true, pointerType: 'touch'})"
    for fingers, expected in [([flight, "Court 4, 4"], []), ([flight], [f"{flight}: level"])]:
        for finger, place in enumerate(fingers):
            hand.land(finger, spots[place])
        tab.evaluate(f"document.querySelector({labeled(flight)!r}).dispatchEvent({right_click})")
        settle(tab)
        assert changes(tab) == expected, changes(tab)
        hand.lift(*hand.fingers)


def a_zoomed_board_stays_still_when_a_hint_goes(browser):
    tab = open_on_a_phone(browser)
    tab.click(tool(tab, "Hint"))
    tab.expect(".advice")
    tab.evaluate("scrollTo(0, 10000)")
    tab.call("Emulation.setPageScaleFactor", pageScaleFactor=1.2)
    settle(tab)
    spots, top = tab.evaluate(SPOTS), tab.evaluate("visualViewport.pageTop")
    Hand(tab).drag(spots["Landing 7, 2"], spots["Landing 7, 4"])
    tab.expect(".advice", 0)
    assert changes(tab) == [f"Flight east from landing 7, {column}: climbs east" for column in [2, 3]], changes(tab)
    assert tab.evaluate("visualViewport.pageTop") == top > 0


def anywhere(rng):
    return rng.uniform(0, WIDTH), rng.uniform(0, HEIGHT)


def fumble(tab, rng):
    """Up to three fingers land, slide and lift in any order. The second always lands on the board."""
    hand, places = Hand(tab), list(tab.evaluate(SPOTS).values())
    hand.land(1, rng.choice(places) if rng.random() < 0.8 else anywhere(rng))
    if rng.random() < 0.3:
        hand.slide({1: anywhere(rng)})
    before = changes(tab)
    hand.land(2, rng.choice(places))
    while hand.fingers:
        finger = rng.randint(1, 3)
        if finger not in hand.fingers:
            hand.land(finger, rng.choice(places))
        elif rng.random() < 0.7:
            hand.lift(finger)
        else:
            hand.slide({down: anywhere(rng) for down in hand.fingers}, steps=4)
        assert changes(tab) == before, (before, changes(tab))


def play_a_flight_in_sight(tab, rng):
    spots = tab.evaluate(SPOTS)
    flights = [
        (f"Flight east from landing {row}, {column}", f"Landing {row}, {column}", f"Landing {row}, {column + 1}")
        for row in range(1, 8)
        for column in range(1, 7)
    ]
    flight, west, east = rng.choice([names for names in flights if all(name in spots for name in names)])
    if rng.random() < 0.5:
        Hand(tab).tap(spots[flight])
        slope = "climbs east"
    else:
        Hand(tab).drag(spots[east], spots[west])
        slope = "climbs west"
    tab.expect("#board .flight[data-slope]")
    assert changes(tab) == [f"{flight}: {slope}"], (flight, changes(tab))


def start_afresh(tab, rng):
    """Empties the board, and leaves the page zoomed and scrolled at random."""
    tab.click(tool(tab, "Start over"))
    tab.press("Escape")
    tab.call("Emulation.setPageScaleFactor", pageScaleFactor=rng.choice([1, 1.5, 2, 3]))
    court = labeled(f"Court {rng.randint(1, 6)}, {rng.randint(1, 6)}")
    tab.evaluate(f"document.querySelector({court!r}).scrollIntoView({{block: 'center', inline: 'center'}})")
    time.sleep(0.3)


def several_fingers_change_nothing_and_one_then_plays_where_it_lands(browser):
    tab = open_on_a_phone(browser)
    for seed in range(8):
        print("seed", seed)
        rng = random.Random(seed)
        start_afresh(tab, rng)
        fumble(tab, rng)
        start_afresh(tab, rng)
        play_a_flight_in_sight(tab, rng)


run_in_fresh_browsers(
    a_pinch_zooms_and_changes_nothing,
    a_right_click_by_one_finger_turns_a_flight_but_one_by_two_does_not,
    a_zoomed_board_stays_still_when_a_hint_goes,
    several_fingers_change_nothing_and_one_then_plays_where_it_lands,
)
