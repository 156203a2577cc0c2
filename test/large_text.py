#!/usr/bin/env python3
"""Opens the built site with the browser's font size turned up, which a page test can't do."""
from chromium import open_tab

# Scrolls to each match, and names those that aren't wholly on the screen or have something over them.
COVERED = """[...document.querySelectorAll(".map, .handle")].filter(part => {
  part.scrollIntoView({ block: "center" })
  const box = part.getBoundingClientRect()
  const spots = [.1, .5, .9].flatMap(across => [.1, .5, .9].map(down => [box.x + across * box.width, box.y + down * box.height]))
  return box.left < 0 || box.right > innerWidth || box.top < 0 || box.bottom > innerHeight
    || !spots.every(spot => part.contains(document.elementFromPoint(...spot)))
}).map(part => part.ariaLabel)"""

SCROLLS_SIDEWAYS = "document.documentElement.scrollWidth > document.documentElement.clientWidth"
CLOSED = "[...document.querySelectorAll('.valve[aria-pressed=true]')].map(valve => valve.textContent).sort()"


def test_very_large_text_leaves_the_whole_map_and_wall_to_see_and_click(tab):
    for width in [820, 1152, 1200, 1280]:
        tab.open("size=city&no=4711", width, 800, font_size=24, is_phone=False)
        assert not (covered := tab.ask(COVERED)), f"at {width}, these are covered: {covered}"
        assert not tab.ask(SCROLLS_SIDEWAYS), f"at {width}, the page scrolls sideways"
        for valve in [2, 6]:
            tab.click(f"[aria-label='Valve {valve}']")
        assert tab.ask(CLOSED) == ["2", "6"]
        tab.click("#open-all")
        assert tab.ask(CLOSED) == []


with open_tab() as tab:
    test_very_large_text_leaves_the_whole_map_and_wall_to_see_and_click(tab)
