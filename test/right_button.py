#!/usr/bin/env python3
"""Drags a piece with the right mouse button, which a page test can't do."""
import json, time

from chromium import open_page

CAT = "document.querySelector('[aria-label=Cat]')"
UNDO = "document.querySelector('[aria-label=Undo]')"
UNMOVED = "translate(-110 226) rotate(0)"


def drag_cat(tab, button):
    """Drags the cat 40 pixels to the right. Returns its place, and whether Undo can be pressed."""
    tab.run(f"{CAT}.scrollIntoView({{block: 'center'}})")
    box = json.loads(tab.run(f"JSON.stringify({CAT}.getBoundingClientRect())"))
    x, y = box["x"] + box["width"] / 2, box["y"] + box["height"] / 2
    for step, across in [("mousePressed", 0), ("mouseMoved", 40), ("mouseReleased", 40)]:
        tab.call("Input.dispatchMouseEvent", type=step, x=x + across, y=y, button=button)
    tab.wait_for("Restyle")
    time.sleep(0.5)
    return tab.run(f"{CAT}.getAttribute('transform')"), not tab.run(f"{UNDO}.disabled")


def main():
    with open_page() as (tab, _):
        assert drag_cat(tab, "right") == (UNMOVED, False)

        # The same drag does move it with the left button.
        place, can_undo = drag_cat(tab, "left")
        assert place != UNMOVED and can_undo


if __name__ == "__main__":
    main()
