#!/usr/bin/env python3
"""Where the browser doesn't call it a paste, one added character is typing, and more is a paste."""
from chromium import open_tab

with open_tab() as tab:
    for field, full in [("'.names input'", "Mohammed"), ("'#subject'", "e" * 60)]:
        for entered, kept in [("🦓", full), ("Dr", "Dr" + full[:-2])]:
            tab.visit(f"build=xAoxxx-omoxxx-xooxxx-xxxxxx-xxxxxx&subject={'e' * 60}&names=Mohammed")
            tab.wait_for("Par 1")
            element = f"document.querySelector({field})"
            tab.evaluate(f"{element}.focus(), {element}.setSelectionRange(0, 0)")
            tab.call("Input.insertText", text=entered)
            value = tab.evaluate(f"{element}.value")
            assert value == kept, f"{entered!r} in front of {full!r} gave {value!r}"
