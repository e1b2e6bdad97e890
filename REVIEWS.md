# Reviews

## 2027-01-07, at 67ed1e7
Four bugs, all in the printed lines. Each exits with 0, and gives no warning. None was found in the saved page.

**What was tried.** All of it was drawn, and none was a real scan.
- About 18,000 random scans with random windows, thresholds, backdrops, `--leaf`, `--columns` and `--shrink`. Every page matched a separate, plain Sauvola and flood fill. The boxes were inside the page, shrank as the ticket says, and were the same with fewer threads and on the cut scan. Nothing panicked.
- 300 scans in assorted formats, from a file, from a pipe and cut short. Links, devices, wrong options, a scan that changes while it's read, two runs that save to one name, and runs killed while saving.
- Real type in several alphabets, with tilts, curled lines, glosses, headings, staves, frames, ruling, pictures, stains and page numbers.
- Twelve scans of 0.4 to 1 billion pixels, among them scrolls, tables, squared paper and halftone. The slowest run took 7 seconds.

### Bugs
This script draws the four scans. Run each as `tmp/main NAME.pgm page.pbm`.

```python
def save(name, width, height, rects):
    rows = [bytearray([215] * width) for _ in range(height)]
    for x, y, across, down in rects:
        for row in rows[y:y + down]: row[x:x + across] = bytes([50]) * across
    open(name, "wb").write(b"P5 %d %d 255\n" % (width, height) + b"".join(rows))

def word(x, y, letters):  # Each letter is an n, 20 pixels tall.
    return [rect for at in range(x, x + 24 * letters, 24)
            for rect in [(at, y, 4, 20), (at + 13, y, 4, 20), (at, y, 17, 3)]]

def grid(width, height, across, down, thick):
    return ([(x, 0, thick, height) for x in range(50, width - thick, across)]
            + [(0, y, width, thick) for y in range(50, height - thick, down)])

text = [rect for y in range(100, 500, 60) for rect in word(50, y, 20)]
save("picture.pgm", 1400, 600, text + [(x, 80, 3, 440) for x in range(700, 1000, 10)])

entries = word(110, 155, 30) + word(110, 295, 4) + word(110, 435, 30)
save("ledger.pgm", 1200, 900, entries + grid(1200, 900, 200, 140, 4))

save("squared.pgm", 800, 640, word(100, 140, 20) + word(100, 220, 20) + grid(800, 640, 40, 40, 2))

columns = [rect for y in range(50, 350, 60) for x in (50, 650) for rect in word(x, y, 17)]
seven = [(541, 400, 20, 3)] + [(558 - i * 11 // 27, 403 + i, 3, 1) for i in range(27)]
save("number.pgm", 1100, 480, columns + seven + [(514, 418, 11, 3), (577, 418, 11, 3)])
```

**1. A hatched picture beside the writing merges all of its lines into one box.**
- Input: picture.pgm has seven level lines. A level patch of 30 upright strokes stands 177 pixels to their right.
- Right answer: seven boxes, one for each line, as it gives without the patch. They may take in the picture. README.md only allows a shared box beside a picture "that isn't tilted as they are", and here nothing is tilted.
- It printed one box, `50 80 943 440`, and the same with `--columns ltr`. Beside 12 lines of real type, slanted hatching gave 1 box. A scribbled picture gave 8, and two of them met in the middle of a line's letters.

**2. A short entry in a ruled ledger gets no box.**
- Input: ledger.pgm has three entries in three rows of level ruling. The second has four letters, at `110 295 89 20`. It's 120 pixels from its neighbors, and touches no rule.
- Right answer: three boxes, as it gives with only the upright rules, only the level ones, or neither. README.md only allows a short word to be lost if it's tight against its neighbor, or the ruling is tilted.
- It printed `90 115 784 77` and `90 395 784 77`, and nothing for the second entry. In real type, the two words "the item" were lost in the same way.

**3. Empty rows of ruling are printed as lines.**
- Input: squared.pgm has two lines of writing on paper that's ruled in squares of 40 pixels.
- Right answer: two boxes. NOTES.md says "Ruling is no line by itself."
- It printed 16, one for each row of squares, such as `12 51 788 40`. With the writing left out, it printed the same 16. Ordinary ruling does it too: five lines of real type gave 15 boxes on a page with double margins, rules 3 pixels thick and 64 apart, and a tilt of 1 degree.

**4. `--columns` drops a page number that's centered under the gutter.**
- Input: number.pgm has two columns, and "- 7 -" below the middle of their gutter. Add `--columns ltr`.
- Right answer: eleven lines, one of them the page number, which is printed as `514 400 74 30` without the option. Rule 11 of NOTES.md says that dividing never drops a line. Its last rule, and the ticket, make a short centered line a block of its own.
- It printed only the columns' ten lines. In DejaVu Serif, "- 7 -" was lost too below the columns, and above them it got a box of 6 by 7 pixels. The other numbers up to 99 were kept, but "- 2 -", "- 5 -" and "- 12 -" joined the second column's block.

### Known gaps, for the owner to decide
README.md or NOTES.md names each of these. They were tried, and could hurt a user. None gives a warning.
- **Any file that begins with `P4` and white space is replaced.** That took a note that began "P4 is the shelf mark", and a PBM file of two pages. So a black and white master in PBM isn't protected. A `--shrink` copy also replaces a full-size page of the same name.
- **A faded page comes out blank.** Ink of gray 160 on paper of 215 gave a white page and no lines. `--strong 15` found all 12.
- **A line that's struck twice can get no box at all.** Both such lines on a page of 12 were lost. README.md only says that one can be split.
- **A small line under a large title gets no box,** if it's under a third as tall and the title has most of the strokes. Type of 40 pixels was lost under one line of 140.
- **A steep tilt gives one box for the page.** Twelve lines were right at 6 degrees, and one box at 8.
- **A white scanner lid around darker paper stretches every box** to the leaf's whole width. `--leaf` is the stated remedy, but it has to be measured for each scan.
- **Scattered foxing makes false lines.** 1,000 specks on a page of 1,600 by 1,400 gave 24 boxes for 12 lines. 100 specks gave 12.
- **With `--columns`, a blot that's three lines tall is taken for a gutter.** Those three lines of a one-column page were each cut in two.
