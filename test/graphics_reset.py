#!/usr/bin/env python3
"""Crashes Chromium's graphics process, and expects the pictures to come back by themselves."""
import sys

sys.dont_write_bytecode = True
from chromium import STILL, expect_soon, keep_scene, look, open_site

# Only a canvas that's on the GPU is lost, so this emulates one.
EMULATED_GPU = ["--use-angle=swiftshader", "--enable-unsafe-swiftshader", "--ignore-gpu-blocklist",
                "--enable-gpu-rasterization", "--disable-gpu-process-crash-limit"]


def reset_graphics(tab):
    tab.run("""window.isRestored = false
        document.querySelector("#screen").oncontextrestored = () => { isRestored = true }""")
    tab.tell_browser("Browser.crashGpuProcess")
    tab.wait_until("isRestored")


with open_site(EMULATED_GPU + STILL) as tab:
    keep_scene(tab)
    screen, portraits, picture = (look(tab, it) for it in ["#screen", ".tile canvas", ".scene canvas"])
    assert len(portraits) == 6 and all(any(it) for it in screen + portraits + picture)
    reset_graphics(tab)
    expect_soon(tab, "#screen, .tile canvas, .scene canvas", screen + portraits + picture)
    keep_scene(tab)
    expect_soon(tab, ".scene canvas", picture * 2)

    tab.press("Play from here: Scene 2")
    tab.wait_until('/: [1-9]/.test(document.querySelector(".progress").textContent)')
    reset_graphics(tab)
    tab.press("Pause")

    # The puppets have moved on, but the top two rows have only the tree, the sky and the light.
    expect_soon(tab, "#screen", [screen[0][:2 * 64 * 3]])
    tab.press("Play")
    tab.wait_until('document.querySelector(".caption").textContent == "The End"', seconds=180)

    for button in ["Stop", "Record Hare"]:
        tab.press(button)
    reset_graphics(tab)
    tab.wait_until('document.querySelector(".clock.recording")')
    tab.press("Finish")
    tab.wait_until('localStorage.performances?.includes("hare")')
    assert tab.errors == []
