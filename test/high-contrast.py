#!/usr/bin/env python3
"""In high contrast mode, each color that can be chosen shows, and just the chosen one is marked."""

import base64
import sys

sys.dont_write_bytecode = True
from chromium import open_game

# Reads a screenshot for each radio button's name, the color at its middle, and whether it's marked,
# which is when a ring of points just outside it all stand out from the page.
SWATCHES = """(async (selector, screenshot) => {
    const image = new Image()
    image.src = screenshot
    await image.decode()
    const pen = new OffscreenCanvas(image.width, image.height).getContext('2d')
    pen.drawImage(image, 0, 0)
    const color = (x, y) => [...pen.getImageData(x, y, 1, 1).data.slice(0, 3)]
    const page = matchMedia('(prefers-color-scheme: dark)').matches ? 0 : 255
    return [...document.querySelectorAll(selector)].map(swatch => {
        const { x, y, width } = swatch.getBoundingClientRect()
        const at = (reach, turn) => color(
            x + width / 2 + reach * Math.cos(turn), y + width / 2 + reach * Math.sin(turn))
        const ring = [0, 1, 2, 3, 4, 5].map(turn => at(width / 2 + 3.5, turn))
        const is_marked = ring.every(point => point.some(part => Math.abs(part - page) > 128))
        return [swatch.ariaLabel, at(0, 0).join(), is_marked]
    })
})"""


def swatches(tab, selector):
    screenshot = "data:image/png;base64," + base64.b64encode(tab.screenshot()).decode()
    return tab.run(f"{SWATCHES}({selector!r}, {screenshot!r})")


def set_colors(tab, forced, scheme):
    # Nothing fades in, so a screenshot shows how it ends up.
    tab.set_media({"forced-colors": forced, "prefers-color-scheme": scheme,
                   "prefers-reduced-motion": "reduce"})
    tab.run("Promise.allSettled(document.getAnimations().map(it => it.finished))")


def expect_choices_to_show(tab, part, count, first):
    """Tries each radio button in that part of the page, on a light screen and on a dark one."""
    selector = f"{part} [type=radio]"
    set_colors(tab, "none", "light")
    usual = [(name, color) for name, color, _ in swatches(tab, selector)]
    assert len({color for _, color in usual}) == count, usual

    def expect_marked(chosen):
        for scheme in ("light", "dark"):
            set_colors(tab, "active", scheme)
            seen = swatches(tab, selector)
            assert seen == [[name, color, name == chosen] for name, color in usual], (scheme, seen)

    expect_marked(first)
    for name, _ in reversed(usual):
        tab.click(name)
        expect_marked(name)


with open_game() as tab:
    expect_choices_to_show(tab, "main", 4, "Ginger")
    tab.click("Make a container")
    expect_choices_to_show(tab, "dialog", 5, "Celadon")
