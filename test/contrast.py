#!/usr/bin/env python3
"""Opens the built page with forced colors, light and dark, and looks at the score's pixels."""
import base64
import contextlib
import json
import struct
import unittest
import zlib

from support.devtools import open_tab


def decode_png(data):
    """Returns each row's pixels, from a picture with eight bits to a channel."""
    width, height, _, kind = struct.unpack(">IIBB", data[16:26])
    size, packed, at = {2: 3, 6: 4}[kind], b"", 8
    while at < len(data):
        length, name = struct.unpack(">I4s", data[at : at + 8])
        packed += data[at + 8 : at + 8 + length] if name == b"IDAT" else b""
        at += length + 12

    raw, stride = zlib.decompress(packed), width * size + 1
    rows, above = [], bytearray(width * size)
    for start in range(0, height * stride, stride):
        row = bytearray(raw[start + 1 : start + stride])
        for i in range(len(row)):
            left, up, corner = (row[i - size], above[i], above[i - size]) if i >= size else (0, above[i], 0)
            nearest = min([left, up, corner], key=lambda near: abs(left + up - corner - near))
            row[i] = (row[i] + [0, left, up, (left + up) // 2, nearest][raw[start]]) % 256

        rows.append([tuple(row[i : i + 3]) for i in range(0, len(row), size)])
        above = row

    return rows


def contrast(one, other):
    """As the web's accessibility guidelines measure it, from 1 to 21."""
    def brightness(color):
        red, green, blue = (c / 3294.6 if c <= 10 else ((c / 255 + 0.055) / 1.055) ** 2.4 for c in color)
        return 0.2126 * red + 0.7152 * green + 0.0722 * blue + 0.05

    return max(brightness(one), brightness(other)) / min(brightness(one), brightness(other))


def boxes_of(tab, selector):
    return tab.evaluate(f"[...document.querySelectorAll({json.dumps(selector)})].map((it) => it.getBoundingClientRect().toJSON())")


def middles(tab, selector):
    return sorted(round(box["x"] + box["width"] / 2) for box in boxes_of(tab, selector))


def inks(tab, selector):
    """For each match, counts the pixels that stand out by 3 to 1 from what's there without it."""
    boxes = boxes_of(tab, selector)

    def pictures():
        for box in boxes:
            clip = dict(x=box["x"], y=box["y"], width=box["width"], height=box["height"], scale=1)
            picture = decode_png(base64.b64decode(tab.call("Page.captureScreenshot", clip=clip)["data"]))
            yield [pixel for row in picture for pixel in row]

    def set_visibility(value):
        tab.evaluate(f"document.querySelectorAll({json.dumps(selector)}).forEach((it) => it.style.visibility = '{value}')")

    shown = list(pictures())
    set_visibility("hidden")
    hidden = list(pictures())
    set_visibility("")
    return [sum(contrast(*pair) >= 3 for pair in zip(*pictures)) for pictures in zip(shown, hidden)]


def set_colors(tab, theme):
    """With no theme, the page has its usual colors."""
    media = {"forced-colors": "active", "prefers-color-scheme": theme} if theme else {}
    tab.call("Emulation.setEmulatedMedia", features=[dict(name=name, value=value) for name, value in media.items()])


@contextlib.contextmanager
def open_score(theme):
    with open_tab() as tab:
        tab.call("Emulation.setDeviceMetricsOverride", width=1280, height=1200, deviceScaleFactor=1, mobile=False)
        set_colors(tab, theme)
        tab.visit()
        tab.evaluate("document.styleSheets[0].insertRule('* { transition: none !important; animation: none !important }', document.styleSheets[0].cssRules.length)")
        yield tab


def freeze_a_practice(tab):
    """Practices without tapping, and leaves a still copy of the score with old marks and new."""
    for button in ["Practice", "Tenant's part", "Start practice"]:
        tab.click(button)

    tab.wait_for(".score:has(.mark.old) .mark:not(.old)")
    tab.evaluate("{ const score = document.querySelector('.score'); score.after(score.cloneNode(true)); score.remove() }")
    tab.click("Stop practice")
    tab.wait_for(".review")


# Gives a selector for one of each kind of small thing in the score.
KINDS = """{
  const kinds = new Map();
  for (const it of document.querySelectorAll(".score [class]")) {
    const { width, height } = it.getBoundingClientRect();
    const kind = `${it.getAttribute("class")} ${it.closest("[aria-pressed]")?.ariaPressed}`;
    if (width * height > 20 && width * height < 20000 && !kinds.has(kind)) kinds.set(it.dataset.kind = kind);
  }
  [...kinds.keys()].map((kind) => `[data-kind="${kind}"]`);
}"""


class HighContrast(unittest.TestCase):
    maxDiff = None

    def test_the_lanes_show_each_knock_and_its_accent_and_the_stripes(self):
        for theme in ["light", "dark"]:
            with self.subTest(theme), open_score(theme) as tab:
                soft, accented = inks(tab, ".knock:not(.accented)"), inks(tab, ".knock.accented")
                self.assertEqual((len(soft), len(accented)), (5, 3))
                self.assertGreater(min(soft), 80)
                self.assertGreater(min(accented), 1.3 * max(soft))

                stripes = inks(tab, ".barred")
                self.assertEqual(len(stripes), 10)  # Five steps, in both lanes.
                self.assertGreater(min(stripes), 80)

    def test_whatever_the_score_shows_in_its_usual_colors_it_shows_in_forced_ones(self):
        with open_score(None) as tab:
            freeze_a_practice(tab)
            shown = [kind for kind in tab.evaluate(KINDS) if inks(tab, kind)[0] >= 20]
            self.assertGreater(len(shown), 20)
            self.assertEqual(middles(tab, ".mark .missed"), middles(tab, ".knock"))
            for theme in ["light", "dark"]:
                with self.subTest(theme):
                    set_colors(tab, theme)
                    self.assertEqual([kind for kind in shown if inks(tab, kind)[0] < 20], [])
                    self.assertGreater(min(inks(tab, ".playhead")), 600)
                    self.assertGreater(min(inks(tab, ".mark")), 30)


if __name__ == "__main__":
    unittest.main()
