#!/usr/bin/env -S python3 -B
"""Looks at what Chromium paints. A page test sees the elements, but can't read an SVG's pixels."""
import math
import statistics
import unittest

from support import screenshots

# A spot is named for the nearest of these, so the page's own colors can be tuned.
COLORS = {
    "blue": (95, 170, 235),
    "pink": (255, 120, 180),
    "purple": (135, 75, 165),
    "gold": (245, 200, 60),
    "paper": (250, 243, 228),
    "black": (40, 35, 60),
}

# Spots in a portrait that's 130 wide and faces right. The side of its frame is from 122 to 130.
NOSE_INSIDE = (105, 70)
NOSE_ON_FRAME = (126, 76)
NOSE_OUTSIDE = [(146, 92), (165, 108)]
FRAME_BESIDE_NOSE = [(126, 46), (125, 118)]
FRAME_ELSEWHERE = [(126, 20), (126, 142), (4, 80)]
HAIR = (40, 82)
SKIN = (62, 102)

PRINT = "playing.print_at_once(tab)"


class Drawing:
    """One SVG in a screenshot, looked at in its own coordinates."""

    def __init__(self, picture, box, pixel_ratio, width=130, faces_left=False):
        self.picture, self.width, self.faces_left = picture, width, faces_left
        self.x, self.y, drawn_width = (it * pixel_ratio for it in box)
        self.scale = drawn_width / width

    def pixels(self, spot, radius):
        across = self.width - spot[0] if self.faces_left else spot[0]
        x, y = int(self.x + across * self.scale), int(self.y + spot[1] * self.scale)
        reach = max(1, round(radius * self.scale))
        near = range(-reach, reach + 1)
        return [self.picture.pixel(x + dx, y + dy) for dx in near for dy in near]

    def shade(self, spot):
        """The median sees past the grain, since a speck is up to three pixels wide."""
        return [statistics.median(channel) for channel in zip(*self.pixels(spot, 2.5))]

    def color(self, spot):
        shade = self.shade(spot)
        return min(COLORS, key=lambda name: math.dist(COLORS[name], shade))


class OnADesktop(unittest.TestCase):
    window = (1280, 800, 1.0)

    @classmethod
    def look(cls, scene, steps, selectors):
        steps = [f"tab.resize{cls.window}", *steps, "wait(1s)"]
        return screenshots.take(f"inks-{scene}-{cls.window[0]}", steps, selectors)

    @classmethod
    def setUpClass(cls):
        ratio = cls.window[2]

        # This gives a Nose that faces left, one that faces right, and one on a passed-over child.
        steps = ['playing.choose(tab, ["Lord Fopp", "Lady Lark"])', PRINT]
        picture, (portraits, plates) = cls.look(
            "tree",
            steps + ['tab.click("Go to generation 1")'],
            [".sitter .portrait", "#generation-1 .holder .plate"],
        )
        founder, fopp, robin, kit, _, _, pip = portraits
        cls.fopp, cls.robin = (Drawing(picture, box, ratio) for box in (fopp, robin))
        cls.founder, cls.kit, cls.pip = (
            Drawing(picture, box, ratio, faces_left=True) for box in (founder, kit, pip)
        )
        cls.plates = [Drawing(picture, box, ratio, width=40) for box in plates]
        cls.noses = {"the Founder": cls.founder, "Robin": cls.robin, "Pip": cls.pip}
        cls.snubs = {"Lord Fopp": cls.fopp, "Kit": cls.kit}

        steps = ["playing.arrange_the_coronation(tab)", PRINT]
        picture, (portraits,) = cls.look("gallery", steps, [".gallery .portrait"])
        cls.gallery = [Drawing(picture, box, ratio) for box in portraits]

    def expect_color(self, sitters, spots, color):
        for name, sitter in sitters.items():
            self.assertEqual([sitter.color(spot) for spot in spots], [color] * len(spots), name)

    def test_the_pink_overprints_the_blue(self):
        self.expect_color(self.noses, [NOSE_INSIDE], "purple")

    def test_the_nose_passes_through_the_frame_and_out_to_its_tip(self):
        self.expect_color(self.noses, [NOSE_ON_FRAME, *NOSE_OUTSIDE], "purple")

    def test_the_frame_is_burst_open_beside_the_nose_and_nowhere_else(self):
        self.expect_color(self.noses, FRAME_ELSEWHERE, "gold")
        for name, sitter in self.noses.items():
            self.assertNotIn("gold", [sitter.color(spot) for spot in FRAME_BESIDE_NOSE], name)

    def test_a_snub_nose_leaves_the_frame_whole(self):
        self.expect_color(self.snubs, [NOSE_ON_FRAME, *FRAME_BESIDE_NOSE, *FRAME_ELSEWHERE], "gold")

    def test_each_nose_in_the_gallery_sticks_out(self):
        found = ["N" if it.color(NOSE_OUTSIDE[0]) == "purple" else "s" for it in self.gallery]
        self.assertEqual("".join(found), "NssNNssNsNsN")

    def test_a_plate_is_the_color_of_its_ink(self):
        found = [plate.color((8, 10)) for plate in self.plates]
        self.assertEqual(found, ["blue", "pink", "pink", "paper"])

    def test_a_child_has_the_hair_color_of_one_parent_and_the_skin_of_the_other(self):
        for child, spot, giver, other in [
            (self.robin, HAIR, self.fopp, self.founder),
            (self.robin, SKIN, self.founder, self.fopp),
            (self.kit, HAIR, self.founder, self.fopp),
            (self.kit, SKIN, self.fopp, self.founder),
        ]:
            near, far = (math.dist(child.shade(spot), it.shade(spot)) for it in (giver, other))
            self.assertLess(2 * near, far)
            self.assertGreater(far, 50)

    def test_the_print_is_grainy(self):
        greens = [green for _, green, _ in self.robin.pixels((136, 84), 6)]
        specks = [it for it in greens if it > min(greens) + 20]
        self.assertTrue(0.05 < len(specks) / len(greens) < 0.5, f"{len(specks)} of {len(greens)}")


class OnAPhone(OnADesktop):
    window = (390, 844, 2.0)


if __name__ == "__main__":
    unittest.main()
