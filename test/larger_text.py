#!/usr/bin/env python3
"""On a phone with larger text, the buttons, the prices and the headings are whole and readable."""
import itertools, json, sys
from pathlib import Path

sys.dont_write_bytecode = True
from chromium import open_tab

# Returns what's wrong with the words in the elements that match a selector. Each has to hold its own
# words, be on the screen from side to side, and have no words over another's.
FAULTS = """selector => {
  const faults = [], placed = [], boxes = [...document.querySelectorAll(selector)]
  if (boxes.length == 0) faults.push(`nothing matches ${selector}`)
  if (document.documentElement.scrollWidth > innerWidth) faults.push("the page scrolls sideways")
  for (const box of boxes) {
    const frame = box.getBoundingClientRect(), name = `"${box.textContent}"`
    if (frame.left < 0 || frame.right > innerWidth) faults.push(`${name} is off the screen`)
    if (box.matches(".buttons *") && frame.bottom > innerHeight) faults.push(`${name} is below the screen`)
    const walker = document.createTreeWalker(box, NodeFilter.SHOW_TEXT), range = document.createRange()
    while (walker.nextNode()) {
      if (walker.currentNode.parentElement.matches(".sr-only")) continue
      range.selectNodeContents(walker.currentNode)
      for (const line of range.getClientRects()) {
        // A line's box has room above and below its letters, which may be shared.
        const { left, right } = line, top = line.top + line.height / 8, bottom = line.bottom - line.height / 8
        if (left < frame.left - 0.5 || right > frame.right + 0.5 || top < frame.top || bottom > frame.bottom)
          faults.push(`${name} spills out of its box`)
        for (const other of placed)
          if (other.box != box && left < other.right && other.left < right && top < other.bottom && other.top < bottom)
            faults.push(`${name} lies over ${other.name}`)
        placed.push({ box, name, left, right, top, bottom })
      }
    }
  }
  return [...new Set(faults)]
}"""

faults = []


def save(name):
    return (Path(__file__).parent / "saves" / f"{name}.json").read_text()


def check(tab, scene, selector):
    faults.extend(f"{scene}: {fault}" for fault in tab.run(f"({FAULTS})({json.dumps(selector)})"))
    if "24px" in scene:
        tab.screenshot(scene.replace(" ", "-"))


def check_week(tab, scene):
    check(tab, scene, ".buttons button, .prompt, .warnings li")
    check(tab, scene, ".career-bar p, .calendar :is(h2, li), .preview :is(h2, .labels p, .title, .gauge, .power)")


def places(tab):
    return tab.run("['#suggest', '#end-week'].map(id => document.querySelector(id).getBoundingClientRect().toJSON())")


with open_tab() as tab:
    # On a touch screen, the look makes its own text larger again.
    for size, is_touch in itertools.product(range(16, 25), [False, True]):
        phone = f"{size}px {'touch' if is_touch else 'mouse'}"

        # The first week of career 157's third year.
        tab.open(save("spring"), size, is_touch)
        before = places(tab)
        for card in ["jack of diamonds", "queen of diamonds", "king of hearts"]:
            tab.click(f'.floating[aria-label="{card}"]')
        tab.click("#gate-runs")
        labels = tab.run("[...document.querySelectorAll('.buttons button')].map(button => button.textContent)")
        assert labels == ["Make amends for 200", "Suggest", "Release 3 cards"], labels
        check_week(tab, f"spring {phone}")
        tab.click("#make-amends")
        assert tab.run("!document.querySelector('#make-amends')"), "amends weren't made"
        if places(tab) != before:
            faults.append(f"spring {phone}: the buttons moved")

        # Week 15 of monsoon year 12, which has the longest calendar, and runoff in its preview.
        tab.open(save("monsoon"), size, is_touch)
        tab.click("#suggest")
        check_week(tab, f"monsoon {phone}")

        # The first week of the year with the longest name, and the narrowest forecasts.
        tab.open('{"climate": "monsoon", "year": 9999}', size, is_touch)
        check_week(tab, f"opening {phone}")

        # Career 7's first winter, and career 9990's third, whose purse has four digits.
        for name in ["winter", "rich"]:
            tab.open(save(name), size, is_touch)
            check(tab, f"{name} {phone}", ".career-bar p, .winter :is(h2, p, .offer, .stars li, dt, dd, button)")

sys.exit("\n".join(faults) or None)
