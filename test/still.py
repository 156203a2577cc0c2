#!/usr/bin/env python3
"""Plays at random, and checks that no change to the marks moves what the player is aiming at.

Each game draws its puzzle, its window, its font size and whether it's on a phone, and each move
draws a scroll. A page test can't set the last two. To play more games, pass how many.
"""
import collections, json, random, sys
import page
from chromium import open_tab

HELPERS = """
  const all = selector => [...document.querySelectorAll(selector)]
  const has = selector => all(selector).length > 0
  const pick = (selector, draw) => { const found = all(selector); return found[Math.floor(draw * found.length)] }
  const drawn = () => new Promise(requestAnimationFrame)
  const boxes = () => all([page.GRID, page.MAP, page.CROSS_OFF].join()).map(part => part.getBoundingClientRect())
  const state = () => ({
    "a hint": has(page.THANKS),
    "a verdict": all(page.VERDICT).length,
    "a full grid": all(page.MATCHED_SQUARE).length == all(page.GRID_ROW).length,
  })

  // This leaves the notes' ways found, and the grid empty. It's quicker with nothing to paint.
  async function solveAndClear() {
    document.body.style.display = "none"
    while (!has(page.ENDING)) {
      all(page.HINT)[0].click()
      await new Promise(done => { const { port1, port2 } = new MessageChannel(); port1.onmessage = done; port2.postMessage(0) })
    }
    all(page.CLEAR)[0].click()
    document.body.style.display = ""
    await drawn()
  }

  function scrollPage(control, place, draw) {
    control.scrollIntoView({ block: "nearest" })
    const { top, height } = control.getBoundingClientRect()
    const wanted = { "anywhere": draw * (innerHeight - height), "cut off above": -height / 2, "cut off below": innerHeight - height / 2 }
    scrollBy(0, place == "top" ? -1e6 : place == "foot" ? 1e6 : top - wanted[place])
  }

  async function press(selector, event, place, draws) {
    const control = pick(selector, draws[0])
    if (!control) return null
    for (const animation of document.getAnimations()) animation.cancel()
    scrollPage(control, place, draws[1])
    control.focus({ preventScroll: true })
    const [label, before, was] = [control.ariaLabel ?? control.textContent, boxes(), state()]
    control.dispatchEvent(new MouseEvent(event, { bubbles: true, cancelable: true }))
    await drawn()
    const shifts = boxes().flatMap((box, i) => ["top", "bottom", "left", "right"].map(side => Math.abs(box[side] - before[i][side])))
    const changed = Object.keys(was).filter(key => state()[key] != was[key])
    return { label, changed, shift: Math.max(...shifts), isWon: has(page.ENDING) }
  }
"""

HINT = (page.HINT, "click")
MATCH = (page.OPEN_SQUARE, "contextmenu")
REPLAY = (page.FOUND_WAY, "click")
CROSS_OFF = (f"{page.CROSS_OFF}:enabled", "click")
SETTLE = (page.SETTLE, "click")
MARKS = [
    MATCH, CROSS_OFF, SETTLE, (page.SQUARE, "click"), (page.MATCHED_SQUARE, "click"), (page.HINTED_SQUARE, "click"),
    (page.STRIKE, "click"), (f":is({page.UNDO}, {page.REDO}):enabled", "click"),
]
OTHER_MOVES = [HINT, REPLAY, (page.NOTE_TITLE, "click"), (page.VALVE, "click")]
PLACES = ["top", "foot", "foot", "anywhere", "cut off above", "cut off below"]


def draw_moves(rng, valves):
    """Some runs are moves that seldom come together by chance: a hint and a mark, or a grid being filled."""
    moves = []
    while len(moves) < 30:
        moves += rng.choice([
            [rng.choice(MARKS)],
            [rng.choice(OTHER_MOVES), rng.choice(MARKS)],
            [HINT] * rng.randint(1, 3) + [rng.choice(MARKS)],
            [HINT] * rng.randint(0, 2) + [REPLAY, rng.choice([CROSS_OFF, SETTLE])],
            [MATCH] * rng.randint(1, valves),
        ])
    return moves


def play(tab, seed, seen):
    """Returns what went wrong, if anything did."""
    rng = random.Random(seed)
    size, valves = rng.choice([("hamlet", 4), ("village", 6), ("town", 8), ("city", 10), ("city", 10)])
    query = f"size={size}&no={rng.randint(1, 999_999)}"
    width = rng.randint(*rng.choice([(280, 430), (430, 1100), (1100, 2000)]))
    height, font_size = rng.randint(360, 1100), rng.choice([16, rng.randint(16, 24)])
    is_phone = width < 1100 and rng.random() < 0.7
    tab.open(query, width, height, font_size, is_phone)
    tab.ask(HELPERS)
    if rng.random() < 0.8:
        tab.ask("solveAndClear()")

    for move in draw_moves(rng, valves):
        place = rng.choice(PLACES)
        outcome = tab.ask(f"press(...{json.dumps([*move, place, [rng.random(), rng.random()]])})")
        if outcome and outcome["isWon"]:
            break
        if not outcome or not (move in MARKS or outcome["label"] == "Mark it for me"):
            continue
        seen.update([move, *outcome["changed"]])
        if outcome["shift"] > 1:
            return (f"game {seed}, {query} at {width} by {height}, font size {font_size}, scrolled to {place!r}: "
                    f"{outcome['label']!r} changed {outcome['changed']} and moved a part {outcome['shift']:.0f} pixels")


games, seen = int(sys.argv[1]) if len(sys.argv) > 1 else 24, collections.Counter()
with open_tab() as tab:
    faults = [fault for seed in range(games) if (fault := play(tab, seed, seen))]
assert not faults, f"{len(faults)} of {games} games went wrong:\n" + "\n".join(faults)
for case in [*MARKS, "a hint", "a verdict", "a full grid"]:
    assert seen[case] >= 3, f"{case} came up only {seen[case]} times"
