#!/usr/bin/env python3
"""Asking again when nothing has changed causes no pause, even where a hint is slowest."""
from chromium import open_tab

FIRST_HINT = "Remove Lulu from social."

# Between them these hold down each of the other keys, and leave the game as it was.
DETOURS = [["r"], ["z"], ["s", "z"], ["s", "r"], ["i", "Escape"], ["?", "Escape"]]


def seconds_busy(tab, steps):
    """Counts the processor's time for the page's code, which a busy machine hardly changes."""
    def so_far():
        metrics = tab.call("Performance.getMetrics")["metrics"]
        return next(it["value"] for it in metrics if it["name"] == "ScriptDuration")

    before = so_far()
    steps()
    return so_far() - before


def keep_asking(tab):
    tab.press("h", repeats=45)
    for _ in range(10):
        tab.click("Hint")


def ask_after(tab, keys):
    for key in keys:
        tab.press(key, repeats=5)
    tab.press("h")


with open_tab() as tab:
    tab.set_screen(16, 1280, 800)
    tab.visit("office=xaOaax-amomox-maAmox-omamax-xoxxxx")
    tab.wait_for("typing")
    tab.call("Performance.enable", timeDomain="threadTicks")
    one_hint = seconds_busy(tab, lambda: tab.press("h"))
    again = seconds_busy(tab, lambda: keep_asking(tab))
    assert tab.report()[0] == FIRST_HINT, tab.report()
    slow = [f"by itself, {again:.2f} s"] if again > one_hint / 2 else []
    for detour in DETOURS:
        busy = seconds_busy(tab, lambda: ask_after(tab, detour))
        assert tab.report()[0] == FIRST_HINT, (detour, tab.report())
        if busy > one_hint / 2:
            slow.append(f"after {detour}, {busy:.2f} s")
    assert not slow, f"one hint took {one_hint:.2f} s, and asking again took " + "; ".join(slow)

    tab.click("Remove Lulu from social")
    tab.press("h")
    assert tab.report()[0] == "Remove Vic from payroll.", tab.report()
    tab.click("Undo")
    tab.press("h")
    assert tab.report()[0] == FIRST_HINT, tab.report()
