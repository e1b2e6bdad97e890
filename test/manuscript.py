"""Draws a stained manuscript whose ink is known.

`python3 manuscript.py FILE` saves a page as PGM, and `python3 manuscript.py FILE --spread` saves two
side by side. README.md's examples read those."""
import math
import random
import sys

WIDTH, HEIGHT = 1280, 900
LINE_COUNT = 11
X_HEIGHT = 22
DARK, FAINT = 0.3, 0.72  # How much of the paper's light each kind of ink reflects.


class Manuscript:
    """`ink` maps each written pixel to its shade, and `boxes` has each line's left, top, right and
    bottom. `ghosts` has the pixels of writing that shows through from the other side."""

    def __init__(self, slope=0.0, seed=1):
        self.random = random.Random(seed)
        self.slope = slope
        self.ink, self.boxes = {}, []
        for number in range(LINE_COUNT):
            right = 400 if number == 4 else self.random.randint(1050, 1130)
            line = self.write_line(90, right, 95 + 64 * number)
            xs, ys = zip(*line)
            self.boxes.append((min(xs), min(ys), max(xs) + 1, max(ys) + 1))
            self.ink.update(line)
        self.ghosts = set(self.write_line(200, 900, 830))

    def write_line(self, x, right, baseline):
        pixels = {}
        while x < right:
            for letters_left in reversed(range(self.random.randint(2, 6))):
                x = self.write_letter(pixels, x, baseline)
                if letters_left:
                    self.stroke(pixels, FAINT, 1.1, lambda t: (x + 11 * t, baseline - 4 - 9 * t * t))
                x += 11
            x += 18
        return pixels

    def write_letter(self, pixels, x, baseline):
        """Returns where the letter ends."""
        def stem(at, top, bottom):
            self.stroke(pixels, DARK, 2.1, lambda t: (at, baseline - top + (top + bottom) * t))

        letter = self.random.choice("iiooaabdpl")
        if letter in "il":
            stem(x, X_HEIGHT if letter == "i" else 38, 0)
            if letter == "i":
                stem(x, 32, -32)
            return x
        self.stroke(pixels, DARK, 1.9, lambda t: (
            x + 8 + 8 * math.cos(t * math.tau),
            baseline - X_HEIGHT / 2 * (1 + math.sin(t * math.tau))))
        if letter != "o":
            stem(x if letter in "bp" else x + 16,
                 38 if letter in "bd" else X_HEIGHT, 16 if letter == "p" else 0)
        return x + 16

    def stroke(self, pixels, shade, radius, path):
        for step in range(61):
            x, y = path(step / 60)
            y += self.slope * (x - WIDTH / 2)
            for near_y in range(int(y - radius), int(y + radius) + 1):
                for near_x in range(int(x - radius), int(x + radius) + 1):
                    if math.hypot(near_x - x, near_y - y) <= radius:
                        pixels[near_x, near_y] = min(pixels.get((near_x, near_y), 1), shade)

    def rows(self):
        return [bytes(self.gray(x, y) for x in range(WIDTH)) for y in range(HEIGHT)]

    def gray(self, x, y):
        # The light falls off toward both sides, and the worst stain is darker than well-lit ink.
        paper = 190 - 45 * math.cos(math.tau * x / WIDTH)
        for stain_x, stain_y, size, depth in (330, 300, 170, 0.5), (1020, 560, 150, 0.62):
            distance = math.hypot(x - stain_x, y - stain_y) / size
            paper *= 1 - depth * math.exp(-distance ** 3)
        shade = 0.82 if (x, y) in self.ghosts else self.ink.get((x, y), 1)
        return round(paper * shade + self.random.uniform(-4, 4))


def save(path, rows):
    with open(path, "wb") as file:
        file.write(b"P5\n%d %d\n255\n" % (len(rows[0]), len(rows)))
        file.writelines(rows)


def spread():
    """The right page is 30 rows lower, which is about half a line."""
    rows = Manuscript().rows()
    return [left + right for left, right in zip(rows, rows[-30:] + rows[:-30])]


if __name__ == "__main__":
    save(sys.argv[1], spread() if sys.argv[2:] == ["--spread"] else Manuscript(slope=0.03).rows())
