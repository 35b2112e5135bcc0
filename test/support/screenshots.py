"""Takes a screenshot of the page by `stet eval`, and reads its pixels."""
import json
import struct
import subprocess
import zlib
from pathlib import Path


def take(name, steps, selectors):
    """Runs a page test's steps. Returns the picture, and the boxes that each selector matches."""
    file = Path(f"tmp/screenshots/{name}.png")
    file.unlink(missing_ok=True)
    boxes = ", ".join(
        f"tab.bounding_boxes(css(`{selector}`)).map(box => [box.x, box.y, box.width])"
        for selector in selectors
    )
    line = "; ".join(['tab = open_tab("/")', *steps, f'tab.screenshot("{name}")', f"[{boxes}]"])
    command = ["stet", "eval", "--json", "--for", "3m", "site/src/app.stet", line]
    run = subprocess.run(command, capture_output=True, text=True)
    assert run.returncode == 0 and file.exists(), run.stdout + run.stderr
    answer = json.loads(run.stdout)["lines"][0]["cases"][0]["results"][-1]
    return Picture(file.read_bytes()), json.loads(answer)


class Picture:
    """A PNG of the one kind that Chromium saves: 8-bit RGB, not interlaced."""

    def __init__(self, png):
        self.width, self.height, *kind = struct.unpack(">IIBBBBB", png[16:29])
        assert kind == [8, 2, 0, 0, 0], f"can't read a PNG of kind {kind}"
        packed, at = b"", 8
        while at < len(png):
            size, tag = struct.unpack(">I4s", png[at : at + 8])
            if tag == b"IDAT":
                packed += png[at + 8 : at + 8 + size]
            at += size + 12

        data, stride = zlib.decompress(packed), 1 + 3 * self.width
        self.rows, row = [], bytes(stride)
        for start in range(0, len(data), stride):
            row = unfilter(data[start], bytearray(data[start + 1 : start + stride]), row)
            self.rows.append(row)

    def pixel(self, x, y):
        assert 0 <= x < self.width and 0 <= y < self.height, f"({x}, {y}) is off the screen"
        return tuple(self.rows[y][3 * x : 3 * x + 3])


def paeth(left, up, corner):
    return min((left, up, corner), key=lambda it: abs(left + up - corner - it))


PREDICTORS = [
    lambda left, up, corner: 0,
    lambda left, up, corner: left,
    lambda left, up, corner: up,
    lambda left, up, corner: (left + up) // 2,
    paeth,
]


def unfilter(method, row, above):
    predict = PREDICTORS[method]
    for i in range(len(row)):
        left, corner = (row[i - 3], above[i - 3]) if i >= 3 else (0, 0)
        row[i] = (row[i] + predict(left, above[i], corner)) % 256
    return row
