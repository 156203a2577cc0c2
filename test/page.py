"""Where the scripts beside this find the page's parts and controls, and how they press them.

Python has each selector as `page.MAP`, and so has JavaScript in a tab that `Tab.open` has opened.
"""

MASTHEAD = ".masthead"
PREVIOUS_NUMBER = "[aria-label='Previous number']"
PAPER = ".paper"
DIALOG = "dialog"

WALL = ".wall"
HANDLE = ".handle"

MAP_PAPER = "#map-paper"
MAP = ".map"
VALVE = ".valve"
CLOSED_VALVE = ".valve[aria-pressed=true]"
STRIP = ".strip"
SETTLE = f"{STRIP} .primary"
OPEN_ALL = "#open-all"

NOTES = ".notes"
NOTE = ".slip"
PICKED_NOTE = ".slip.selected"
NOTE_TITLE = "[id^=note-title]"
VERDICT = ".verdict"
FOUND_WAY = "button.way"
STRIKE = ".strike"
CROSS_OFF = ".cross-off"

GRID_PAPER = ".pad"
GRID = "table"
GRID_ROW = "tbody tr"
SQUARE = ".square"
OPEN_SQUARE = ".square.unmarked"
CROSSED_SQUARE = ".square.crossed"
MATCHED_SQUARE = ".square.matched"
HINTED_SQUARE = ".square.hinted"
UNDO, REDO, CLEAR = (f".tools > :nth-child({place})" for place in [1, 2, 3])

FOREMAN = ".foreman"
HINT = ".foreman .primary"  # It's also "Tell me more", "Show me" and "Mark it for me".
THANKS = ".foreman .ghost"
ENDING = ".ending"
NEXT_PUZZLE = ".ending a"

SELECTORS = {name: selector for name, selector in globals().items() if name.isupper()}


def note(number):
    return f"{NOTE}:nth-child({number})"


def pick_note(tab, number):
    tab.click(f"{note(number)} {NOTE_TITLE}")


def close_valves(tab, numbers):
    """Clicks each valve, so one that's closed already is opened."""
    for number in numbers:
        tab.click(f"[aria-label='Valve {number}']")


def match(tab, squares):
    """Matches each of these squares, as in "A3 B1"."""
    for name in squares.split():
        tab.click(f"[aria-label^='Handle {name[0]}, valve {name[1:]}:']", "right")
