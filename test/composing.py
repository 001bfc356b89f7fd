#!/usr/bin/env python3
"""Names a room with a keyboard that composes words, which a page test can't do."""
import json, time

from chromium import open_page

NAME = "document.getElementById('room-name')"


def begin(tab, typed):
    """Replaces the Study's name."""
    tab.run(f"{NAME}.focus(); {NAME}.select()")
    tab.call("Input.insertText", text=typed)


def compose(tab, word):
    """Spells out a word, and doesn't accept it."""
    for size in range(1, len(word) + 1):
        end = len(word[:size].encode("utf-16-le")) // 2
        tab.call("Input.imeSetComposition", text=word[:size], selectionStart=end, selectionEnd=end)


def tap_cat(tab):
    box = json.loads(tab.run("""{
        const cat = document.querySelector("[aria-label=Cat]");
        cat.scrollIntoView({block: "center"});
        JSON.stringify(cat.getBoundingClientRect())
    }"""))
    point = dict(x=box["x"] + box["width"] / 2, y=box["y"] + box["height"] / 2)
    tab.call("Input.dispatchTouchEvent", type="touchStart", touchPoints=[point])
    tab.call("Input.dispatchTouchEvent", type="touchEnd", touchPoints=[])
    tab.wait_for("Restyle")


def reload(tab):
    tab.run("document.body.append('Leaving')")
    tab.call("Page.reload")
    until(lambda: "Leaving" not in (tab.run("document.body?.innerText") or ""))
    tab.wait_for("Start from")


def until(condition):
    deadline = time.time() + 30
    while not condition():
        assert time.time() < deadline
        time.sleep(0.1)


def saved_house(tab, path):
    path.unlink(missing_ok=True)
    tab.click("Save")
    tab.click("Save the house")
    until(lambda: path.exists() and path.stat().st_size > 0)
    tab.click("Close")
    return json.loads(path.read_text())


def check_left(typed, word, leave, name):
    """Leaves a word unaccepted. The house that's then saved has `name`, and opens as it was."""
    with open_page() as (tab, folder):
        path = folder / "room-inside-itself.json"
        expected = saved_house(tab, path)
        expected["house"]["rooms"][0]["name"] = name
        begin(tab, typed)
        compose(tab, word)
        leave(tab)
        saved = saved_house(tab, path)
        assert saved == expected, saved["house"]["rooms"][0]["name"]

        tab.click("Start from")
        tab.click("An empty room")
        tab.click("Replace them")
        tab.wait_for("No frames lead back")
        tab.open_house(path)
        tab.wait_for(f"{name} → Parlor → Attic")
        assert saved_house(tab, path) == expected


def check_accepted():
    """A word may be too long until it's accepted, and is cut then only if it has to be."""
    with open_page() as (tab, _):
        for typed, caret, word, accepted, name in [
            ("a" * 17, 17, "ねこのへや", "猫の間", "a" * 17 + "猫の間"),
            ("a" * 15, 15, "👨‍👩‍👧", "👨‍👩‍👧", "a" * 15),
            ("Grandmother's room", 14, "work", "work", "Grandmother's woroom"),
        ]:
            begin(tab, typed)
            tab.run(f"{NAME}.setSelectionRange({caret}, {caret})")
            compose(tab, word)
            assert tab.run(f"{NAME}.value") == typed[:caret] + word + typed[caret:]
            tab.call("Input.insertText", text=accepted)
            until(lambda: tab.run(f"{NAME}.value") == name)
            tab.wait_for(f"{name} → Parlor")


def main():
    check_left("Grandmother's ", "workroom", tap_cat, "Grandmother's workro")
    check_left("Grandmother's ", "workroom", reload, "Grandmother's workro")
    check_left("a" * 19, "🐈", tap_cat, "a" * 19)
    check_accepted()


if __name__ == "__main__":
    main()
