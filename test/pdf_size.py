#!/usr/bin/env python3
"""Prints the built site's sewing order in Chromium, and checks that the PDF is fit for email.

A page test can see the print styles, but can't make a PDF.
"""
import base64
import json

from support.chromium import quilt_of, run


def framed_and_bordered(quilt):
    border = {"fit": {"even": 96}, "fabric": 2}
    return {**quilt, "title": quilt["title"] + ", framed and bordered", "frames": 16, "border": border}


def fits(tab, address, title, limit):
    tab.call("Page.navigate", url=address)
    tab.wait_for(f"document.querySelector('.titles input')?.value == {json.dumps(title)}")
    tab.run("document.querySelector('[role=tab]:last-of-type').click()")
    tab.wait_for("document.querySelector('.sheet')")
    size = len(base64.b64decode(tab.call("Page.printToPDF")["data"])) / 1e6
    print(f"{title}: {size:.1f} MB, and it may be {limit}")
    return size <= limit


def check(tab, address):
    results = [fits(tab, address, "Pine Hill Homecoming Quilt", 3)]

    # These have the most blocks, the largest pictures of square ones, and the largest of any.
    for shape, limit in [((8, 8, 100, 100), 4), ((8, 4, 100, 100), 4), ((8, 8, 64, 288), 8)]:
        for quilt in [quilt_of(*shape), framed_and_bordered(quilt_of(*shape))]:
            # The page opens what's under this key, so long as no change has been made.
            tab.run(f"localStorage.setItem('quilt', {json.dumps(json.dumps(quilt))})")
            results.append(fits(tab, address, quilt["title"], limit))
    return all(results)


run(check, "A sewing order is too large to send.")
