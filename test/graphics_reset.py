#!/usr/bin/env -S python3 -B
"""After the browser resets its graphics, the yard is drawn as it was."""
import time

import chromium

GPU = ["--use-angle=swiftshader", "--enable-unsafe-swiftshader", "--ignore-gpu-blocklist"]

# This reads a copy, since reading the yard itself would move it off the GPU.
PICTURE = """(() => {
  const pen = new OffscreenCanvas(120, 80).getContext('2d', {willReadFrequently: true})
  pen.drawImage(document.querySelector('canvas'), 0, 0, 120, 80)
  return [...pen.getImageData(0, 0, 120, 80).data]
})()"""

NOTE_CANVASES = """{
  const getContext = HTMLCanvasElement.prototype.getContext
  HTMLCanvasElement.prototype.getContext = function (...options) {
    const pen = getContext.apply(this, options)
    ;(window.pens ??= []).push(pen)
    return pen
  }
}"""


def changed_share(one, other):
    return sum(abs(a - b) > 12 for a, b in zip(one, other)) / len(one)


with chromium.tab(*GPU, "--enable-gpu-rasterization") as tab:
    tab.send("Page.enable")
    tab.send("Page.addScriptToEvaluateOnNewDocument", source=NOTE_CANVASES)
    tab.open_game()
    tab.skip_to_tomorrow()
    tab.toss(0.3, 0.75)

    # The evening stands still for the help, so the picture shouldn't change at all.
    tab.click("How to play")
    time.sleep(1)
    before = tab.value(PICTURE)

    # A browser may wipe any one canvas, even one that's never shown, and leave the rest.
    for place in range(1, tab.value("pens.length") + 1):
        tab.value(f"pens.at(-{place}).reset()")
        time.sleep(1)
        share = changed_share(before, tab.value(PICTURE))
        assert share < 0.001, (place, share)

    tab.value("document.querySelector('canvas').oncontextrestored = () => window.is_back = true")
    tab.send("Browser.crashGpuProcess")
    tab.wait_for("window.is_back")
    time.sleep(1)
    share = changed_share(before, tab.value(PICTURE))
    assert share < 0.001, share

    tab.click("Back to the porch")
    tab.toss(0.4, 0.75)
