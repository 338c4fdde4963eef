// Plays by keys alone, and checks after each one that the player still has a place on the page.
import random
import test_tabs { BrowserTab, css, open_tab, wait }
import ./helpers { east_from }

with test_tabs

// A control that's hidden or disabled can't hear the next key.
fn has_a_place(tab: BrowserTab) -> Bool { tab.count(css(":focus:not(:disabled)")) == 1 }

const keys: List<Text> = [
  "enter", "space", "escape", "h", "s", "ctrl+z", "ctrl+shift+z", "down", "shift+right", "p",
]

fn controls() -> List<Text> {
  in_the_notes = [
    "aside .primary",
    "aside .primary",
    "aside .primary",
    ".reckoning .icon",
    ".choices :first-child",
  ]

  in_the_notes.map(selector => css(selector))
    + ["Hint", "Undo", "Redo", "Start over", "Pencil"].map(name => css(".tools button", text: name))
}

test "no key leaves the focus nowhere, whichever control it's pressed in" {
  set_time_limit(120s)
  var rng = random.new(each(0..6))
  tab = open_tab("/?puzzle=lesson-{rng.between(1, 4)}")
  tab.set_frame_rate(4)
  tab.focus(east_from(1, 1))
  for _ in 0..60 {
    // Hints are asked for often, so that there are wins.
    if rng.chance(0.5) { tab.press("h") }
    control = controls()[rng.below(controls().size)]
    if tab.count(control) == 1 and tab.is_enabled(control) { tab.focus(control) }
    tab.press(if rng.chance(0.5) { "enter" } else { keys[rng.below(keys.size)] })
    expect has_a_place(tab)

    // The next key may come before the view has finished swinging.
    wait(Duration.from_ms(rng.below(1000)))
    expect has_a_place(tab)
  }
}
