#!/usr/bin/env python3
"""Plays the built site in a Chromium that acts as a phone.

A page test can resize its window, but it skips animations, and doesn't lay the page out as a phone
does. On a phone, anything that's wider than the screen, even for a moment, makes the window larger.
"""
import page
from chromium import open_tab


def expect_whole_ending(phone):
    box = phone.box(page.ENDING)
    assert 0 <= box["top"] and box["bottom"] <= phone.height, \
        f"the ending runs from {box['top']} to {box['bottom']}, on a screen {phone.height} high"
    assert phone.ask("document.activeElement.matches(page.ENDING)"), "the ending hasn't the keyboard"


def test_a_win_shows_the_whole_ending_and_so_does_undoing_a_clear(phone):
    phone.open("size=hamlet&no=3", 390, 844)
    page.match(phone, "A4 B2 C1 D3")
    expect_whole_ending(phone)

    phone.click(page.CLEAR)
    assert phone.count(page.MATCHED_SQUARE) == phone.count(page.DIALOG) == 0, "Clear didn't act at once"
    phone.click(page.UNDO)
    expect_whole_ending(phone)


def test_nothing_is_ever_wider_than_the_screen(phone):
    """Watches every frame while a way is found, a puzzle is won, and a solved one is opened."""
    for width, height in [(320, 568), (390, 844), (844, 390), (820, 1180)]:
        phone.open("size=hamlet&no=1", width, height)
        phone.ask("""window.widest = 0; (function watch() {
          widest = Math.max(widest, innerWidth, document.documentElement.scrollWidth)
          requestAnimationFrame(watch)
        })()""")

        page.close_valves(phone, [1, 4])
        page.match(phone, "A3 B1 C2 D4")
        widest = phone.ask("widest")
        assert widest == width, f"the page grew to {widest}, on a screen {width} wide"
        expect_whole_ending(phone)

        phone.click(page.NEXT_PUZZLE)
        phone.click(page.PREVIOUS_NUMBER)
        assert phone.ask("[widest, scrollY, !!document.querySelector(page.ENDING)]") == [width, 0, True]


def test_a_hint_shows_its_note_and_then_the_map(phone):
    phone.open("size=city&no=4711", 390, 844)
    page.pick_note(phone, 5)
    assert phone.box(page.note(1))["right"] < 0, "note 1 hasn't left the screen"
    phone.click(page.HINT)
    note = phone.box(page.note(1) + page.PICKED_NOTE)
    assert 0 <= note["left"] and note["right"] <= 390, f"note 1 is at {note}"

    for _ in ["Tell me more", "Show me"]:
        phone.click(page.HINT)
    paper = phone.box(page.MAP_PAPER)
    assert 0 <= paper["top"] and paper["bottom"] <= 844, f"the map is at {paper}"


def test_the_button_that_settles_a_note_fits_and_leaves_the_map_alone(phone):
    phone.open("size=hamlet&no=1", 390, 844)
    before = phone.box(page.MAP)
    page.close_valves(phone, [1, 4])
    button = phone.box(page.SETTLE)
    assert 0 <= button["left"] and button["right"] <= 390, f"the button is at {button}"
    assert phone.box(page.MAP) == before, "the map moved as the button came"

    phone.click(page.SETTLE)
    assert phone.count(page.CROSSED_SQUARE) == 8
    assert phone.box(page.MAP) == before, "the map moved as the button went"


def test_the_foreman_stays_on_the_screen_as_he_speaks(phone):
    """His card stays where it is if it still fits, and otherwise ends at the screen's foot."""
    for last_shown in ["body", page.FOREMAN]:
        phone.open("size=hamlet&no=1", 390, 844)
        page.close_valves(phone, [1, 4])
        phone.ask(f"document.querySelector({last_shown!r}).scrollIntoView(false)")
        for stage in ["Hint", "Tell me more"]:
            top = phone.box(page.FOREMAN)["top"]
            phone.click(page.HINT)
            card = phone.box(page.FOREMAN)
            is_in_place = card["top"] == top if top + card["height"] <= 843 else 842 < card["bottom"] <= 844
            assert 0 <= card["top"] and is_in_place, f"after {stage}, the card is at {card}"


with open_tab() as phone:
    test_nothing_is_ever_wider_than_the_screen(phone)
    test_a_win_shows_the_whole_ending_and_so_does_undoing_a_clear(phone)
    test_a_hint_shows_its_note_and_then_the_map(phone)
    test_the_button_that_settles_a_note_fits_and_leaves_the_map_alone(phone)
    test_the_foreman_stays_on_the_screen_as_he_speaks(phone)
