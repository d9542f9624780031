#!/usr/bin/env python3
"""Checks that no pale line shows between a dark border and the binding on the wall.

A page test can measure the boxes, but can't see how they're rounded to pixels.
"""
import json

from support.chromium import quilt_of, run

# Indigo's brightest channel is 94, and the line's was 160.
BRIGHTEST = 110


def indigo_bordered():
    quilt = quilt_of(4, 5, 100, 100)
    indigo = {"name": "Indigo", "print": "solid", "color": {"red": 36, "green": 54, "blue": 94}}
    border = {"fit": {"to_size": {"width": 80 * 8, "height": 70 * 8}}, "fabric": 14}
    fabrics = quilt["fabrics"] + [[14, indigo]]
    return {**quilt, "frames": 8, "border": border, "fabrics": fabrics, "next_fabric": 15}


def brightest_at_edges(tab):
    """Looks at a few pixels across the middle of each of the quilt's four edges."""
    picture = tab.call("Page.captureScreenshot")["data"]
    script = """(async picture => {
        const bytes = Uint8Array.from(atob(picture), c => c.charCodeAt(0))
        const image = await createImageBitmap(new Blob([bytes]))
        const canvas = new OffscreenCanvas(image.width, image.height).getContext("2d")
        canvas.drawImage(image, 0, 0)
        const {left, right, top, bottom} = document.querySelector("#quilt").getBoundingClientRect()
        const [x, y] = [(left + right) / 2, (top + bottom) / 2]
        return Math.max(...[[left, y], [right, y], [x, top], [x, bottom]].flatMap(([x, y]) =>
            [...canvas.getImageData(x - 2, y - 2, 5, 5).data].filter((_, i) => i % 4 != 3)))
    })"""
    return tab.run(f"{script}({json.dumps(picture)})")


def check(tab, address):
    tab.call("Page.navigate", url=address)
    tab.wait_for("document.querySelector('#quilt')")
    tab.run(f"localStorage.setItem('quilt', {json.dumps(json.dumps(indigo_bordered()))})")
    tab.call("Page.navigate", url=address)
    tab.wait_for("document.querySelector('.border')")

    results = []
    for width, height in [(1366, 768), (1367, 771), (1920, 1080), (1024, 768), (390, 800)]:
        size = {"width": width, "height": height, "deviceScaleFactor": 1, "mobile": False}
        tab.call("Emulation.setDeviceMetricsOverride", **size)
        brightest = brightest_at_edges(tab)
        print(f"{width} x {height}: the brightest is {brightest}, and it may be {BRIGHTEST}")
        results.append(brightest <= BRIGHTEST)
    return all(results)


run(check, "A pale line shows inside the binding.")
