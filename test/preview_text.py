#!/usr/bin/env python3
# Checks that an XML reader gets the same text from a preview as `place` prints, for every character
# that there is. The built program is $PROGRAM.
import re
from xml.etree import ElementTree

from program import Run, feature, save

REPLACED = re.compile("[\x00-\x1f\x7f-\x9f\u2028\u2029\ufffe\uffff]")

characters = "".join(chr(code) for code in range(0x110000) if not 0xD800 <= code <= 0xDFFF)
names = ["x" + characters[at : at + 1000] + "x" for at in range(0, len(characters), 1000)] + ["]]> &amp;  <!--"]
features = [feature(i, name, point=[0, 100 * (i + 1)]) for i, name in enumerate(names)]
save(features, text_size=(10, 5), columns=1, rows=1, sheet_width=10**6, sheet_height=10**6)

[sheet] = Run("place", piped=True).sheets()
assert [label["pieces"][0]["text"] for label in sheet["labels"]] == names
picture = ElementTree.fromstring(Run("preview", piped=True).printed())
drawn = [text.text for text in picture.findall(".//{*}text")]
expected = [REPLACED.sub("\ufffd", name) for name in names]
assert drawn == expected, [f"U+{ord(a):04X}" for a, b in zip("".join(expected), "".join(drawn)) if a != b][:20]
