#!/usr/bin/env python3
"""Each kind of card shows whole on every phone, at every font size that README.md promises."""

import sys

sys.dont_write_bytecode = True
from chromium import open_game

UPRIGHT = [(240, 427), (264, 470), (288, 512), (320, 568), (360, 640), (390, 844), (430, 932)]
SIDEWAYS = [(height, width) for width, height in UPRIGHT] + [(667, 375), (720, 360), (740, 360)]
SCREENS = [(width, height, font) for font in (16, 18, 20, 22, 24)
           for width, height in UPRIGHT + SIDEWAYS if font == 16 or width >= 360]

FAULTS = """(() => {
    const faults = []
    const one = selector => document.querySelector(selector)
    const all = selector => [...document.querySelectorAll(selector)]
    const name = part => part.ariaLabel || part.className || part.innerText
    const box = part => part.getBoundingClientRect()
    const overlap = (a, b) => a.left < b.right && b.left < a.right
        && a.top < b.bottom && b.top < a.bottom
    const holds = (outer, inner) => outer.left <= inner.left && inner.right <= outer.right
        && outer.top <= inner.top && inner.bottom <= outer.bottom
    const contents = part => {
        const range = document.createRange()
        range.selectNodeContents(part)
        return range.getBoundingClientRect()
    }
    const found_at = (part, across, down) => {
        const { x, y, width, height } = box(part)
        return document.elementFromPoint(x + width * across, y + height * down)
    }

    if (document.documentElement.scrollWidth > innerWidth) faults.push('the page scrolls sideways')

    const buttons = all('.verdict button, .hanging p')
    const parts = [one('.print'), one('.caption'), ...buttons]
    for (const [i, part] of parts.entries()) {
        if (!holds(box(one('.stage')), box(part))) faults.push(`${name(part)} is cut off`)
        if (!holds(box(part), contents(part))) faults.push(`${name(part)} spills over`)
        for (const other of parts.slice(0, i)) {
            if (overlap(box(part), box(other))) faults.push(`${name(part)} covers ${name(other)}`)
        }
    }

    // The cat may sleep anywhere in the room.
    for (const button of buttons) {
        if (overlap(box(button), box(one('#room')))) faults.push(`${name(button)} is in the room`)
    }

    for (const button of all('.verdict button')) {
        button.scrollIntoView({ block: 'center' })
        const { width, height } = box(button)
        if (Math.min(width, height) < 24 || !button.contains(found_at(button, 0.5, 0.5))) {
            faults.push(`${name(button)} can't be tapped`)
        }
    }

    if (box(one('.print .picture')).width < 60) faults.push('the portrait is too small to see')

    one('#room').scrollIntoView({ block: 'center' })
    for (let across = 0.05; across < 1; across += 0.1) {
        for (const down of [0.25, 0.5, 0.75]) {
            if (!found_at(one('#room'), across, down)?.closest('#room, .print')) {
                faults.push("a drag can't start in the room")
            }
        }
    }

    return [...new Set(faults)]
})()"""


def faults_of_card(tab, words):
    assert words in tab.texts(".verdict")[0], tab.texts(".verdict")
    found = []
    for width, height, font in SCREENS:
        tab.send("Page.setFontSizes", fontSizes={"standard": font})
        tab.resize(width, height)
        if faults := tab.run(FAULTS):
            found.append(f"{words!r}, {width} by {height}, font {font}: {'; '.join(faults)}")
    return found


with open_game() as tab:
    # The print is measured where it ends up, and not as it drops in.
    tab.set_media({"prefers-reduced-motion": "reduce"})
    tab.play(60, 45)
    faults = faults_of_card(tab, "Hanging in its frame")
    tab.click("Soot")
    tab.play(70, 60)
    faults += faults_of_card(tab, "Hang this one")

    # This card is on the other side of the room.
    tab.click("Your mug")
    tab.play(48, 84)
    faults += faults_of_card(tab, "Your first portrait here.")

    # A pot adds its tools to the page, and this is the widest name.
    tab.make("W" * 24, [200, 160, 60, 60, 160, 200])
    tab.play(10, 35)
    faults += faults_of_card(tab, "63% cat inside")

print("\n".join(faults))
sys.exit(f"{len(faults)} of {4 * len(SCREENS)} cards have faults" if faults else 0)
