#!/usr/bin/env python3
"""The bar can be read whole, whatever the browser's font size is set to."""
from chromium import open_tab

# Lists all that keeps the bar from being read.
FAULTS = """{
  const faults = new Set()
  const box = it => it.getBoundingClientRect()
  const holds = (outer, it) => outer.left - 1 <= it.left && it.right <= outer.right + 1
    && outer.top - 1 <= it.top && it.bottom <= outer.bottom + 1
  const overlap = (a, b) => a.left < b.right && b.left < a.right && a.top < b.bottom && b.top < a.bottom
  const bar = document.querySelector('.controls'), page = document.documentElement
  const parts = [...bar.querySelectorAll('.buttons > *, .stamp')]

  if (!holds(new DOMRect(0, 0, page.clientWidth, page.clientHeight), box(bar))) faults.add('the bar is out of sight')
  if (page.scrollWidth > page.clientWidth) faults.add('the page is too wide')
  for (const part of parts) {
    if (!holds(box(bar), box(part))) faults.add(`${part.innerText} is outside the bar`)
    if (parts.some(it => it != part && overlap(box(it), box(part)))) faults.add(`${part.innerText} is covered`)
  }

  const texts = document.createTreeWalker(bar, NodeFilter.SHOW_TEXT)
  while (texts.nextNode()) {
    const text = texts.currentNode, owner = parts.find(it => it.contains(text)) ?? bar
    for (const word of text.data.matchAll(/\\S+/g)) {
      const range = new Range()
      range.setStart(text, word.index)
      range.setEnd(text, word.index + word[0].length)
      if (range.getClientRects().length == 0) continue
      if (range.getClientRects().length > 1) faults.add('a word is split')
      if (!holds(box(owner), box(range))) faults.add('a word spills out')
      if (parts.some(it => it != owner && overlap(box(it), box(range)))) faults.add('a word is covered')
    }
  }

  const move = document.querySelector('.aimed')
  if (move && (box(move).top < -1 || box(move).bottom > innerHeight + 1 || overlap(box(move), box(bar))))
    faults.add("the move can't be seen with its forecast");
  [...faults]
}"""

faults = []


def check(tab, scene, screen):
    faults.extend(f"{scene}, {screen}: {fault}" for fault in tab.evaluate(FAULTS))


def check_verdict(tab):
    for screen in [(20, 1280, 720), (24, 1280, 720)]:
        tab.set_screen(*screen)
        tab.visit("storm=4")
        tab.wait_for("typing")
        tab.click("Step away")
        tab.wait_for("Left alone, this storm is endless. Round 3 is exactly the same as round 1.")
        assert tab.evaluate("document.querySelectorAll('.controls .stamp, .buttons > *').length") == 5
        check(tab, "the verdict", screen)


def check_forecast(tab):
    for screen in [(24, 800, 600), (24, 1280, 720), (24, 1366, 768), (24, 1440, 900)]:
        tab.set_screen(*screen)
        tab.visit("storm=4")
        tab.wait_for("typing")
        tab.point_at("Write to kitchen")
        tab.wait_for("Write to kitchen? Prevents 0 and provokes 2, so 3 replies go out, "
                     "setting off 2 more (circled).")
        check(tab, "the forecast", screen)


def screens():
    """The smallest window, a laptop's and a large one, and both sides of each change of layout."""
    for font in [12, 16, 20, 24]:
        widths = [800, 1280] + [int(rem * font) - less for rem in [37.5, 56.25, 77] for less in [0, 1]]
        heights = [600] + [int(31.25 * font) - less for less in [0, 1]]
        yield from ((font, w, h) for w in widths for h in heights if w >= 800 and h >= 600)
        yield (font, 1920, 1080)


WIDE_NAME = "office=omamox-Aaoaxx-xxmxxx-xooxxx-xxxxxx&names=---WWWWWWWW"
LONG_STORM = "office=xxamxO-xoooma-axmxxO-mOmomA-Axaoxx"

# An address, what's clicked there, the move that's then forecast, and what the bar says.
SCENES = [
    ("storm=12", [], None, "are typing"),
    ("storm=4", [], "Write to kitchen", "(circled). Tap again to do it."),
    (WIDE_NAME, [], "Remove WWWWWWWW from kitchen", "Remove WWWWWWWW from kitchen?"),
    (WIDE_NAME, ["Write to sales", "Hint"], None, "Remove WWWWWWWW from kitchen."),
    ("storm=12", ["Write to kitchen", "Hint"], None, "Try Undo or Restart."),
    (LONG_STORM, ["Step away"], None, "You're away from your desk."),
    (LONG_STORM, ["Step away", "Skip ahead"], None, "Round 163 is exactly"),
    ("storm=1", ["Write to kitchen"], None, "That's par."),
    ("build=Axxxxx-xxxxxx-xxxxxx-xxxxxx-xxxxxx", [], None, "Everyone needs a list"),
]


def check_every_scene(tab):
    # With a touch screen, the buttons are larger and a forecast is longer.
    tab.call("Emulation.setTouchEmulationEnabled", enabled=True)
    tab.call("Emulation.setFocusEmulationEnabled", enabled=True)
    for query, labels, move, words in SCENES:
        tab.set_screen(16, 1280, 800)
        tab.visit(query)
        tab.wait_for(words if query.startswith("build") else "typing")
        for label in labels:
            tab.click(label)
        tab.call("Input.dispatchMouseEvent", type="mouseMoved", x=0, y=0)
        for screen in screens():
            tab.set_screen(*screen)
            tab.evaluate("scrollTo(0, 0)")
            if move:
                tab.evaluate(f"{tab.find(move)}.focus()")
                tab.scroll_to(move)
            tab.wait_for(words)
            check(tab, words, screen)


with open_tab() as tab:
    # Everything is then measured at rest.
    tab.call("Emulation.setEmulatedMedia", features=[{"name": "prefers-reduced-motion", "value": "reduce"}])
    check_verdict(tab)
    check_forecast(tab)
    check_every_scene(tab)

assert not faults, f"{len(faults)} faults, such as:\n" + "\n".join(faults[:30])
