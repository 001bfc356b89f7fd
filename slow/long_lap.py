#!/usr/bin/env python3
"""Saves a lap of several full-size ZIPs from the built page, and checks them with unzip.

It takes some minutes. Run it as `stet build && slow/long_lap.py`.
"""
import subprocess, sys, time, zipfile

sys.path.append("test")
from chromium import open_page

LIMIT = 500_000_000


def main():
    with open_page() as (tab, folder):
        tab.click("Save")
        tab.click("1920 × 1440, numbered")
        tab.wait_for("Pictures 1 to 540 were saved.", seconds=1800)
        time.sleep(10)  # The browser is still writing the last part.

        parts, pictures, room_left = sorted(folder.glob("*.zip")), [], 0
        for path in parts:
            subprocess.run(["unzip", "-tq", path], check=True)
            house, *entries = zipfile.ZipFile(path).infolist()
            assert house.filename == "room-inside-itself.json"
            assert path.stat().st_size <= LIMIT and entries[0].file_size + 100 > room_left
            first, last = entries[0].filename[4:8], entries[-1].filename[4:8]
            assert path.name == f"room-inside-itself-{first}-{last}.zip"
            room_left = LIMIT - path.stat().st_size
            pictures += [entry.filename for entry in entries]
        assert len(parts) > 1 and pictures == [f"lap-{number:04}.png" for number in range(1, 541)]

        # Someone may well try to open a whole ZIP, for the house that's in it.
        tab.click("Close")
        tab.open_house(parts[0])
        tab.wait_for("That file isn't a house")
        tab.click("Start from")
        tab.click("An empty room")
        tab.wait_for("No frames lead back")
        tab.open_house(zipfile.ZipFile(parts[0]).extract(house.filename, folder))
        tab.wait_for("Study → Parlor → Attic → Study")


if __name__ == "__main__":
    main()
