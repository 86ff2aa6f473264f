#!/usr/bin/env python3
"""Wipes each canvas that the page has, on it or off it, and expects every picture to stay right.

A browser gives its canvases back in no set order, and loses only those that were on the GPU. So
here each is given back by itself.
"""
import sys

sys.dont_write_bytecode = True
from chromium import STILL, expect_soon, keep_scene, look, open_site

LIST_PENS = """
    window.pens = new Set()
    const getContext = HTMLCanvasElement.prototype.getContext
    HTMLCanvasElement.prototype.getContext = function (...options) {
        const pen = getContext.apply(this, options)
        pens.add(pen)
        return pen
    }
"""

with open_site(STILL) as tab:
    tab.tell("Page.enable")
    tab.tell("Page.addScriptToEvaluateOnNewDocument", source=LIST_PENS)
    tab.tell("Page.reload")
    tab.wait_until("window.pens?.size")

    # Nothing may depend on the first card, which goes.
    keep_scene(tab)
    keep_scene(tab)
    tab.press("Remove Scene 1")
    tab.wait_until('document.querySelectorAll(".scene").length == 1')
    pictures = look(tab, "canvas")
    assert len(pictures) == 9 and all(any(it) for it in pictures)

    count = tab.run("pens.size")
    assert count > len(pictures)
    for number in range(count):
        tab.run(f"""{{
            const pen = [...pens][{number}]
            pen.reset()
            pen.canvas.dispatchEvent(new Event("contextrestored"))
        }}""")
        expect_soon(tab, "canvas", pictures)

        # A picture that's painted from now on has to be right too.
        keep_scene(tab)
        expect_soon(tab, "canvas", pictures + pictures[-1:])
        tab.press("Remove Scene 2")
        tab.wait_until('document.querySelectorAll(".scene").length == 1')

    assert tab.errors == []
