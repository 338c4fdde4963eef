#!/usr/bin/env python3
"""Looks at the list of puzzles with forced colors on, where the browser drops fills and shadows."""
from chromium import Tab, labeled, run_in_fresh_browsers, serve_site
from page import open_the_book, saving

SITE = serve_site()
SAVED = {"boards": {"lesson-2": "d......"}, "solved": ["lesson-1"]}
LESSONS = {"solved": 1, "begun": 2, "new": 3}

# Two pictures look different if they have this many edges that they don't share.
PLAIN_TO_SEE = 24

# Gives every button the same number and whole pixels, so that nothing else tells them apart.
MAKE_ALIKE = """for (const row of document.querySelectorAll('.levels')) {
  Object.assign(row.style, {gridTemplateColumns: 'repeat(8, 52px)', gap: '12px'})
  for (const button of row.children) button.textContent = '8'
}"""

# The pixels that are much lighter or darker than the next, which says nothing of their colors.
EDGES = """(async png => {
  const picture = await createImageBitmap(new Blob([Uint8Array.from(atob(png), c => c.charCodeAt())]))
  const {width, height} = picture, pen = new OffscreenCanvas(width, height).getContext('2d')
  pen.drawImage(picture, 0, 0)
  const {data} = pen.getImageData(0, 0, width, height)
  const light = i => data[4 * i] + data[4 * i + 1] + data[4 * i + 2]
  return [...Array(width * (height - 1)).keys()].filter(i => [1, width].some(step => Math.abs(light(i) - light(i + step)) > 200))
})"""


def open_in_forced_colors(browser, level, scheme):
    tab = Tab(browser, f"{SITE}/?puzzle={level}", saving(SAVED))
    tab.resize(1280, 800)
    features = {"forced-colors": "active", "prefers-color-scheme": scheme, "prefers-reduced-motion": "reduce"}
    tab.call("Emulation.setEmulatedMedia", features=[{"name": name, "value": value} for name, value in features.items()])
    open_the_book(tab)
    tab.evaluate(MAKE_ALIKE)
    return tab


def shape(tab, label, has_focus):
    button = f"document.querySelector({'.levels ' + labeled(label)!r})"
    tab.evaluate(f"{button}.focus()" if has_focus else "document.querySelector('dialog header button').focus()")
    tab.evaluate("document.getAnimations().forEach(change => change.cancel())")
    box = tab.evaluate(f"{button}.getBoundingClientRect().toJSON()")
    clip = {"x": round(box["x"]) - 5, "y": round(box["y"]) - 5, "width": 62, "height": 42, "scale": 1}
    png = tab.call("Page.captureScreenshot", clip=clip)["data"]
    return set(tab.evaluate(f"{EDGES}({png!r})"))


def expect_all_to_look_different(shapes):
    alike = [(a, b) for a in shapes for b in shapes if a < b and len(shapes[a] ^ shapes[b]) < PLAIN_TO_SEE]
    assert not alike, alike


def solved_begun_and_new_lessons_look_different(browser):
    tab = open_in_forced_colors(browser, "cloister-2", "light")
    labels = [f"Lesson {number}, {standing}" for standing, number in LESSONS.items()] + ["Cloister 2, new"]
    expect_all_to_look_different({label: shape(tab, label, has_focus=False) for label in labels})
    for label in labels:
        expect_all_to_look_different({has_focus: shape(tab, label, has_focus) for has_focus in [False, True]})


def every_state_of_a_button_has_a_shape_of_its_own(browser):
    for scheme in ["light", "dark"]:
        shapes = {}
        for standing, number in LESSONS.items():
            for place, level in [("current", f"lesson-{number}"), ("other", "cloister-2")]:
                tab = open_in_forced_colors(browser, level, scheme)
                for has_focus in [False, True]:
                    shapes[scheme, standing, place, has_focus] = shape(tab, f"Lesson {number}, {standing}", has_focus)
        expect_all_to_look_different(shapes)


run_in_fresh_browsers(
    solved_begun_and_new_lessons_look_different,
    every_state_of_a_button_has_a_shape_of_its_own,
)
