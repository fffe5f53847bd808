"""Reads the text of a PDF that Chromium has made. It knows no more of the format than those use."""
import re
import zlib


def sheets(pdf):
    """Returns each sheet's text, without spaces, since a PDF may only leave a gap for one."""
    objects = dict(re.findall(rb"(\d+) 0 obj\n(.*?)\nendobj", pdf, re.S))

    def stream(owner, field):
        body = objects[re.search(rb"/%s (\d+) 0 R" % field, owner)[1]]
        head, content = body.split(b"stream\n", 1)
        return zlib.decompressobj().decompress(content) if b"/FlateDecode" in head else content

    def letters_of(font):
        letters = {}
        for line in stream(font, b"ToUnicode").split(b"endcodespacerange")[1].splitlines():
            codes = re.findall(rb"<(\w+)>", line)
            if codes:
                first, last, text = int(codes[0], 16), int(codes[-2], 16), int(codes[-1], 16)
                for glyph in range(first, last + 1):
                    code = f"{text + glyph - first:0{len(codes[-1])}x}"
                    letters[b"%0*X" % (len(codes[0]), glyph)] = bytes.fromhex(code).decode("utf-16-be")
        return letters

    def text_of(page):
        fonts = {name: letters_of(objects[number])
                 for name, number in re.findall(rb"/(F\d+) (\d+) 0 R", page)}
        text = ""
        for font, glyphs in re.findall(rb"/(F\d+) [\d.]+ Tf|<(\w+)> Tj", stream(page, b"Contents")):
            if font:
                letters = fonts[font]
            width = len(next(iter(letters)))
            text += "".join(letters.get(glyphs[at:at + width], "") for at in range(0, len(glyphs), width))
        return "".join(text.split())

    return [text_of(body) for body in objects.values() if body.startswith(b"<</Type /Page\n")]
