"""Reads the text from a PDF that Chromium has made."""
import re
import zlib
from typing import NamedTuple


class Run(NamedTuple):
    """Text that's drawn in one go. `top` and `bottom` are in points, down from the sheet's top."""

    text: str
    top: float
    bottom: float


def read_sheets(pdf):
    """Returns each sheet's runs."""
    objects = dict(re.findall(rb"(?s)(\d+) 0 obj\n(.*?)\nendobj", pdf))

    def stream(number):
        head, data = objects[number].split(b" stream\n", 1)
        return (zlib.decompress(data) if b"/FlateDecode" in head else data).decode()

    def letters_of(font):
        table = stream(re.search(rb"/ToUnicode (\d+)", objects[font])[1]).split("endcodespacerange")[1]
        letters = {}
        for first, last, text in re.findall(r"(?m)^<(\w+)> (?:<(\w+)> )?<(\w+)>", table):
            start = bytes.fromhex(text).decode("utf-16-be")
            for step in range(int(last or first, 16) - int(first, 16) + 1):
                letters[int(first, 16) + step] = start[:-1] + chr(ord(start[-1]) + step)
        return letters, 2 if b"/Type3" in objects[font] else 4

    fonts = {f"/F{int(number)}": letters_of(number) for number, body in objects.items() if b"/ToUnicode" in body}

    # Nothing is rotated, so a height on the sheet is `scale * y + shift`.
    def runs_in(number, scale, shift):
        saved = []
        for *words, operator in filter(None, map(str.split, stream(number).splitlines())):
            if operator == "q":
                saved.append((scale, shift))
            elif operator == "Q":
                scale, shift = saved.pop()
            elif operator == "cm":
                scale, shift = scale * float(words[3]), scale * float(words[5]) + shift
            elif operator == "BT":
                text = ""
            elif operator == "Tf":
                (letters, digits), size = fonts[words[0]], scale * float(words[1])
            elif operator == "Tm":
                baseline = scale * float(words[5]) + shift
            elif operator == "Tj":
                codes = re.findall("." * digits, words[-1].strip("<>"))
                text += "".join(letters.get(int(code, 16), "") for code in codes)
            elif operator == "ET":
                yield Run(text, baseline - 0.8 * size, baseline + 0.2 * size)

    pages = re.findall(rb"(?s)/Type /Page\n.*?/MediaBox \[0 0 \S+ (\S+)\].*?/Contents (\d+)", pdf)
    return [list(runs_in(contents, -1, float(height))) for height, contents in pages]
