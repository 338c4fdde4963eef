"""What the scripts here know about the page's own controls and storage."""
import json

CURRENT_LEVEL = ".levels [aria-current=true]"


def tool(tab, name):
    """A selector for the tool with this name, such as "Start over". CSS can't match words itself."""
    names = tab.evaluate("[...document.querySelectorAll('.tools > button')].map(tool => tool.textContent)")
    return f".tools > :nth-child({names.index(name) + 1})"


def open_the_book(tab):
    """Opens the list of puzzles in a tab that has just loaded. It uses keys, so that the focus shows."""
    tab.press("Tab")
    tab.press("Enter")
    tab.expect(f"{CURRENT_LEVEL}:focus-visible")


def saving(progress):
    """A script that saves this progress, for the page to find when it next loads.

    It's in the untimed format (see site/src/rules/progress.stet), since only that has a plain key in
    localStorage. Stet keeps the later formats under keys of its own, with a copy in IndexedDB.
    """
    return f"localStorage.progress = {json.dumps(progress)!r}"
