#!/usr/bin/env python3
"""Opens the built site with the browser's font size turned up, which a page test can't do."""
import math
import page
from chromium import open_tab

# Scrolls to each match, and names those that aren't wholly on the screen or have something over them.
COVERED = """[...document.querySelectorAll([page.MAP, page.HANDLE].join())].filter(part => {
  part.scrollIntoView({ block: "center" })
  const box = part.getBoundingClientRect()
  const spots = [.1, .5, .9].flatMap(across => [.1, .5, .9].map(down => [box.x + across * box.width, box.y + down * box.height]))
  return box.left < 0 || box.right > innerWidth || box.top < 0 || box.bottom > innerHeight
    || !spots.every(spot => part.contains(document.elementFromPoint(...spot)))
}).map(part => part.ariaLabel)"""

# At the page's top, middle and foot, names each pair of parts that overlap, and whatever spills out
# of its part's sides. The row of notes scrolls, so a note answers for what's on it.
OVERLAPS = """[0, .5, 1].flatMap(depth => {
  scrollTo(0, depth * (document.documentElement.scrollHeight - innerHeight))
  const measure = (selectors, within = document) => [...within.querySelectorAll(selectors.join())]
    .map(element => ({ element, name: element.className.baseVal ?? (element.className || element.localName), box: element.getBoundingClientRect() }))
  const meet = (a, b) => a.left < b.right && b.left < a.right && a.top < b.bottom && b.top < a.bottom
  const parts = measure([page.MASTHEAD, page.WALL, page.MAP, page.STRIP, page.NOTES, page.GRID_PAPER, page.FOREMAN])
  const contents = ["a", "button", "p", page.GRID, page.MAP, page.VERDICT]
  return [
    ...parts.flatMap((a, i) => parts.slice(i + 1).filter(b => meet(a.box, b.box)).map(b => `${a.name} meets ${b.name}`)),
    ...measure([page.MASTHEAD, page.WALL, page.PAPER]).flatMap(outer => measure(contents, outer.element)
      .filter(({ box }) => box.left < outer.box.left || box.right > outer.box.right)
      .map(inner => `${inner.name} spills out of ${outer.name}`)),
  ]
})"""

SCROLLS_SIDEWAYS = "document.documentElement.scrollWidth > document.documentElement.clientWidth"
CLOSED = "[...document.querySelectorAll(page.CLOSED_VALVE)].map(valve => valve.textContent).sort()"


def test_very_large_text_leaves_the_whole_map_and_wall_to_see_and_click(tab):
    for width in [820, 1152, 1200, 1280]:
        tab.open("size=city&no=4711", width, 800, font_size=24, is_phone=False)
        assert not (covered := tab.ask(COVERED)), f"at {width}, these are covered: {covered}"
        assert not tab.ask(SCROLLS_SIDEWAYS), f"at {width}, the page scrolls sideways"
        page.close_valves(tab, [2, 6])
        assert tab.ask(CLOSED) == ["2", "6"]
        tab.click(page.OPEN_ALL)
        assert tab.ask(CLOSED) == []


def test_nothing_overlaps_at_any_width_or_font_size(tab):
    """The page is at its fullest, with both buttons under the map, and the foreman speaking."""
    tab.open("size=city&no=4711", 1920, 1200, is_phone=False)
    page.close_valves(tab, [1, 4, 7, 7, 10])
    for _ in ["Hint", "Tell me more"]:
        tab.click(page.HINT)
    assert tab.count(f"{page.STRIP} button, {page.FOREMAN} button") == 4

    faults, windows = [], 0
    for font_size in range(16, 25):
        tab.set_font_size(font_size)

        # Each size starts the steps at another width. The layout changes at 50 and 68.75 times the size.
        edges = [math.ceil(ems * font_size) - short for ems in [50, 68.75] for short in [0, 1]]
        for i, width in enumerate([320, *edges, *range(320 + 6 * (font_size - 15), 2000, 61)]):
            tab.resize(width, [500, 800, 1100][i % 3], is_phone=False)
            windows += 1
            found = set(tab.ask(OVERLAPS)) | ({"it scrolls sideways"} if tab.ask(SCROLLS_SIDEWAYS) else set())
            if found:
                faults.append(f"at {width}, font size {font_size}: {', '.join(sorted(found))}")
    assert not faults, f"{len(faults)} of {windows} windows went wrong:\n" + "\n".join(faults)


def test_a_full_grid_lies_where_an_empty_one_does_on_the_narrowest_phones(tab):
    """Its matches lengthen the count over the grid, and the labels on the wall."""
    def grid_tops():
        tops = {}
        for width in range(280, 330, 3):
            tab.resize(width, 650, is_phone=True)
            tops[width] = round(tab.ask("document.querySelector(page.GRID).getBoundingClientRect().top + scrollY"), 1)
        return tops

    tab.open("size=city&no=4711", 280, 650, font_size=24)
    empty = grid_tops()
    page.match(tab, "A1 B2 C3 D4 E5 F6 G7 H8 J9 K10")
    assert tab.count(page.MATCHED_SQUARE) == 10
    shifts = {width: round(top - empty[width], 1) for width, top in grid_tops().items() if top != empty[width]}
    assert not shifts, f"at these widths, the grid moved by {shifts}"


def test_a_hint_scrolls_the_row_of_notes_where_only_large_text_makes_it_a_row(tab):
    tab.open("size=city&no=4711", 1400, 900, font_size=24, is_phone=False)
    page.pick_note(tab, 5)
    assert tab.box(page.note(1))["left"] < 0, "note 1 hasn't left the screen"
    tab.click(page.HINT)
    note = tab.box(page.note(1) + page.PICKED_NOTE)
    assert 0 <= note["left"] and note["right"] <= 1400, f"note 1 is at {note}"


with open_tab() as tab:
    test_a_hint_scrolls_the_row_of_notes_where_only_large_text_makes_it_a_row(tab)
    test_a_full_grid_lies_where_an_empty_one_does_on_the_narrowest_phones(tab)
    test_nothing_overlaps_at_any_width_or_font_size(tab)
    test_very_large_text_leaves_the_whole_map_and_wall_to_see_and_click(tab)
