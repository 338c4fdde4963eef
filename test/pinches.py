#!/usr/bin/env python3
"""Pinches an emulated phone. A page test can't see the zoom, or keep it once the fingers lift."""
import tempfile
import time

from chromium import Browser, Tab, labeled, serve_site

SITE = serve_site()
WIDTH, HEIGHT = 360, 740


def open_on_a_phone(browser):
    tab = Tab(browser, f"{SITE}/?puzzle=labyrinth-2")
    tab.call("Emulation.setDeviceMetricsOverride", width=WIDTH, height=HEIGHT, deviceScaleFactor=2, mobile=True)
    tab.call("Emulation.setTouchEmulationEnabled", enabled=True, maxTouchPoints=5)
    settle(tab)
    return tab


def settle(tab):
    tab.evaluate("new Promise(done => requestAnimationFrame(() => requestAnimationFrame(done)))")


def zoom(tab):
    return tab.evaluate("visualViewport.scale")


def spot(tab, label):
    """Where a place is in the part of the page that shows, which is how Chromium takes a touch."""
    box = tab.evaluate(f"document.querySelector({labeled(label)!r}).getBoundingClientRect().toJSON()")
    left, top, width, height = tab.evaluate("(v => [v.offsetLeft, v.offsetTop, v.width, v.height])(visualViewport)")
    x, y = box["x"] + box["width"] / 2 - left, box["y"] + box["height"] / 2 - top
    assert 0 < x < width and 0 < y < height, f"{label} is out of sight"
    return x, y


def touch(tab, *fingers):
    """Each finger lands in turn. Then they all slide from their first point to their last, and lift."""

    def send(kind, points):
        tab.call("Input.dispatchTouchEvent", type=kind, touchPoints=[{"x": x, "y": y, "id": i} for i, (x, y) in enumerate(points)])
        settle(tab)

    for down in range(len(fingers)):
        send("touchStart", [path[0] for path in fingers[: down + 1]])
    if any(len(path) > 1 for path in fingers):
        for step in range(1, 21):
            send("touchMove", [[a + (b - a) * step / 20 for a, b in zip(path[0], path[-1])] for path in fingers])

        # Otherwise the page would be flung, and the next touch would only stop it.
        time.sleep(0.2)
    send("touchEnd", [])


def spread(tab):
    (left, y), (right, _) = spot(tab, "Landing 4, 4"), spot(tab, "Landing 4, 5")
    touch(tab, [(left, y), (left - 95, y)], [(right, y), (right + 95, y)])


def changes(tab):
    """The labels of the flights that are set or jotted, and of the courts in the lasso."""
    changed = "#board :is([aria-label^=Flight]:not([aria-label$=open]), [aria-pressed=true])"
    return tab.evaluate(f"[...document.querySelectorAll({changed!r})].map(place => place.ariaLabel)")


def a_pinch_zooms_and_changes_nothing(browser):
    for has_pencil in [True, False]:
        tab = open_on_a_phone(browser)
        if has_pencil:
            tab.click(".tools > :last-child")
        spread(tab)
        assert changes(tab) == [], changes(tab)
        assert zoom(tab) > 1.5, zoom(tab)
        tab.expect(".tools > :nth-child(2)[aria-disabled=true]")

    touch(tab, [spot(tab, "Flight east from landing 4, 4")])
    tab.expect("#board .flight[data-slope]")
    assert changes(tab) == ["Flight east from landing 4, 4: climbs east"], changes(tab)


TESTS = [
    a_pinch_zooms_and_changes_nothing,
]

for test in TESTS:
    with tempfile.TemporaryDirectory(ignore_cleanup_errors=True) as profile, Browser(profile) as chromium:
        test(chromium)
