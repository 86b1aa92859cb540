#!/usr/bin/env python3
"""Measures the built page's pixels with forced colors on, which a page test can't do."""
import collections
import contextlib
import functools
import json
import sys

sys.dont_write_bytecode = True
from chromium import browser

# Each pixel of a PNG, as one number that has red in its lowest byte.
PIXELS = """(async png => {
  const picture = await createImageBitmap(new Blob([Uint8Array.from(atob(png), it => it.charCodeAt())]))
  const pen = new OffscreenCanvas(picture.width, picture.height).getContext("2d")
  pen.drawImage(picture, 0, 0)
  return [...new Uint32Array(pen.getImageData(0, 0, picture.width, picture.height).data.buffer)]
})(%s)"""

# Each piece of text in an element, with its box.
WORDS = """(element => {
  const walker = document.createTreeWalker(element, NodeFilter.SHOW_TEXT), found = []
  while (walker.nextNode()) {
    const range = new Range(), text = walker.currentNode.data.trim()
    range.selectNode(walker.currentNode)
    if (text) found.push([text, range.getBoundingClientRect().toJSON()])
  }
  return found
})(%s)"""

failures = []


@functools.cache
def luminance(pixel):
    parts = [(pixel >> shift & 255) / 255 for shift in (0, 8, 16)]
    red, green, blue = [it / 12.92 if it <= 0.04045 else ((it + 0.055) / 1.055) ** 2.4 for it in parts]
    return 0.2126 * red + 0.7152 * green + 0.0722 * blue


def contrast(one, other):
    darker, lighter = sorted([luminance(one), luminance(other)])
    return (lighter + 0.05) / (darker + 0.05)


def pixels_in(page, box):
    clip = {side: box[side] for side in ["x", "y", "width", "height"]}
    png = page.call("Page.captureScreenshot", clip={**clip, "scale": 1})["data"]
    return page.value(PIXELS % json.dumps(png))


def check_words(page, element, scene):
    """The commonest color behind some words is their ground, and the furthest from it their ink."""
    page.value(f"{element}.scrollIntoView({{ block: 'nearest' }})")
    words = page.value(WORDS % element)
    for text, box in words:
        colors = collections.Counter(pixels_in(page, box))
        ratio = max(contrast(colors.most_common(1)[0][0], color) for color in colors)
        if ratio < 4.5:
            failures.append(f"{scene}: {text!r} has a contrast of {ratio:.1f}")
    return [text for text, _ in words]


@contextlib.contextmanager
def forced_colors(chromium, theme, desk):
    with chromium.laptop(desk, "localStorage.muted = true", 1366, 768, deviceScaleFactor=2) as page:
        media = {"forced-colors": "active", "prefers-color-scheme": theme, "prefers-reduced-motion": "reduce"}
        page.call("Emulation.setEmulatedMedia", features=[{"name": k, "value": v} for k, v in media.items()])
        yield page


def open_desks(page):
    page.value("document.querySelector('.desks').click()")
    page.wait_for("!!document.querySelector('dialog[open]')")


def the_present_move_and_the_open_desk_can_be_read(chromium, theme):
    entry, desk = "document.querySelector('#entry-2')", "document.querySelector('.desk[aria-current]')"
    with forced_colors(chromium, theme, 2) as page:
        page.press_all("left right")
        assert check_words(page, entry, theme) == ["2. Lunch menu right"]
        open_desks(page)
        assert check_words(page, desk, theme) == ["2. Out to lunch"]
    with forced_colors(chromium, theme, 349) as page:
        open_desks(page)
        assert check_words(page, desk, theme) == ["349"]


MARKS = "[aria-current]:not([aria-current=false]), [aria-pressed=true], [aria-selected=true]"
MARKED = f"(document.querySelector('dialog[open]') ?? document).querySelectorAll({json.dumps(MARKS)})"


def picture_of(page, element):
    page.settle()
    return pixels_in(page, page.value(f"{element}.getBoundingClientRect().toJSON()"))


def check_difference(before, after, share, failure):
    if sum(contrast(*pair) >= 3 for pair in zip(before, after)) < share * len(before):
        failures.append(failure)


def check_marks(page, theme):
    """Checks whatever is marked just now, and returns its words."""
    seen = []
    for i in range(page.value(f"{MARKED}.length")):
        page.value(f"void (window.marked = {MARKED}[{i}])")
        words = check_words(page, "marked", theme)
        seen += words
        plain = picture_of(page, "marked")

        # A twin that has no mark stands in its place for a moment.
        page.value("window.twin = marked.cloneNode(true); twin.ariaCurrent = twin.ariaPressed = twin.ariaSelected = null")
        page.value("marked.replaceWith(twin)")
        check_difference(plain, picture_of(page, "twin"), 0.05, f"{theme}: the mark on {words} doesn't show")
        page.value("twin.replaceWith(marked)")

        box = page.value("marked.getBoundingClientRect().toJSON()")
        page.mouse("mouseMoved", (box["x"] + 8, box["y"] + 8))
        check_words(page, "marked", f"{theme}, hovered")
        page.mouse("mouseMoved", (0, 0))

        page.value("marked.focus({ focusVisible: true })")
        check_words(page, "marked", f"{theme}, focused")
        page.value("marked.blur()")
    return seen


def all_that_is_marked_can_be_read_and_stands_out(chromium, theme):
    seen = []
    with forced_colors(chromium, theme, 2) as page:
        page.press_all("left right q")
        page.wait_for("!!document.querySelector('.blame')")
        seen += check_marks(page, theme)
        page.press("ArrowLeft")
        seen += check_marks(page, theme)
        open_desks(page)
        seen += check_marks(page, theme)
    with forced_colors(chromium, theme, 349) as page:
        open_desks(page)
        seen += check_marks(page, theme)
    with forced_colors(chromium, theme, 15) as page:
        for keys in ["s", "s", "w w"]:
            page.press_all(keys)
            seen += check_marks(page, theme)

    kinds = {"Start", "Lost par.", "Lost the desk.", "Bit Lunch menu and Budget 2.", "stapled", "jaws"}
    kinds |= {"Lunch menu", "Budget 1", "Minutes 1", "Pitch 1", "2. Out to lunch", "349", "4"}
    assert kinds <= set(seen), kinds - set(seen)


with browser() as chromium:
    for theme in ["light", "dark"]:
        the_present_move_and_the_open_desk_can_be_read(chromium, theme)
        all_that_is_marked_can_be_read_and_stands_out(chromium, theme)

assert not failures, "\n".join(["", *dict.fromkeys(failures)])
