# Reviews

## 2027-01-07, at 67ed1e7
Four bugs, all in the printed lines. Each exits with 0, and gives no warning. None was found in the saved page.

**What was tried.** All of it was drawn, and none was a real scan.
- About 18,000 random scans with random windows, thresholds, backdrops, `--leaf`, `--columns` and `--shrink`. Every page matched a separate, plain Sauvola and flood fill. The boxes were inside the page, shrank as the ticket says, and were the same with fewer threads and on the cut scan. Nothing panicked.
- 300 scans in assorted formats, from a file, from a pipe and cut short. Links, devices, wrong options, a scan that changes while it's read, two runs that save to one name, and runs killed while saving.
- Real type in several alphabets, with tilts, curled lines, glosses, headings, staves, frames, ruling, pictures, stains and page numbers.
- Twelve scans of 0.4 to 1 billion pixels, among them scrolls, tables, squared paper and halftone. The slowest run took 7 seconds.

### Bugs
This script draws the four scans. Run each as `tmp/main NAME.pgm page.pbm`.

```python
def save(name, width, height, rects):
    rows = [bytearray([215] * width) for _ in range(height)]
    for x, y, across, down in rects:
        for row in rows[y:y + down]: row[x:x + across] = bytes([50]) * across
    open(name, "wb").write(b"P5 %d %d 255\n" % (width, height) + b"".join(rows))

def word(x, y, letters):  # Each letter is an n, 20 pixels tall.
    return [rect for at in range(x, x + 24 * letters, 24)
            for rect in [(at, y, 4, 20), (at + 13, y, 4, 20), (at, y, 17, 3)]]

def grid(width, height, across, down, thick):
    return ([(x, 0, thick, height) for x in range(50, width - thick, across)]
            + [(0, y, width, thick) for y in range(50, height - thick, down)])

text = [rect for y in range(100, 500, 60) for rect in word(50, y, 20)]
save("picture.pgm", 1400, 600, text + [(x, 80, 3, 440) for x in range(700, 1000, 10)])

entries = word(110, 155, 30) + word(110, 295, 4) + word(110, 435, 30)
save("ledger.pgm", 1200, 900, entries + grid(1200, 900, 200, 140, 4))

save("squared.pgm", 800, 640, word(100, 140, 20) + word(100, 220, 20) + grid(800, 640, 40, 40, 2))

columns = [rect for y in range(50, 350, 60) for x in (50, 650) for rect in word(x, y, 17)]
seven = [(541, 400, 20, 3)] + [(558 - i * 11 // 27, 403 + i, 3, 1) for i in range(27)]
save("number.pgm", 1100, 480, columns + seven + [(514, 418, 11, 3), (577, 418, 11, 3)])
```

**1. A hatched picture beside the writing merges all of its lines into one box.**
- Input: picture.pgm has seven level lines. A level patch of 30 upright strokes stands 177 pixels to their right.
- Right answer: seven boxes, one for each line, as it gives without the patch. They may take in the picture. README.md only allows a shared box beside a picture "that isn't tilted as they are", and here nothing is tilted.
- It printed one box, `50 80 943 440`, and the same with `--columns ltr`. Beside 12 lines of real type, slanted hatching gave 1 box. A scribbled picture gave 8, and two of them met in the middle of a line's letters.

**2. A short entry in a ruled ledger gets no box.**
- Input: ledger.pgm has three entries in three rows of level ruling. The second has four letters, at `110 295 89 20`. It's 120 pixels from its neighbors, and touches no rule.
- Right answer: three boxes, as it gives with only the upright rules, only the level ones, or neither. README.md only allows a short word to be lost if it's tight against its neighbor, or the ruling is tilted.
- It printed `90 115 784 77` and `90 395 784 77`, and nothing for the second entry. In real type, the two words "the item" were lost in the same way.

**3. Empty rows of ruling are printed as lines.**
- Input: squared.pgm has two lines of writing on paper that's ruled in squares of 40 pixels.
- Right answer: two boxes. NOTES.md says "Ruling is no line by itself."
- It printed 16, one for each row of squares, such as `12 51 788 40`. With the writing left out, it printed the same 16. Ordinary ruling does it too: five lines of real type gave 15 boxes on a page with double margins, rules 3 pixels thick and 64 apart, and a tilt of 1 degree.

**4. `--columns` drops a page number that's centered under the gutter.**
- Input: number.pgm has two columns, and "- 7 -" below the middle of their gutter. Add `--columns ltr`.
- Right answer: eleven lines, one of them the page number, which is printed as `514 400 74 30` without the option. Rule 11 of NOTES.md says that dividing never drops a line. Its last rule, and the ticket, make a short centered line a block of its own.
- It printed only the columns' ten lines. In DejaVu Serif, "- 7 -" was lost too below the columns, and above them it got a box of 6 by 7 pixels. The other numbers up to 99 were kept, but "- 2 -", "- 5 -" and "- 12 -" joined the second column's block.

### Known gaps, for the owner to decide
README.md or NOTES.md names each of these. They were tried, and could hurt a user. None gives a warning.
- **Any file that begins with `P4` and white space is replaced.** That took a note that began "P4 is the shelf mark", and a PBM file of two pages. So a black and white master in PBM isn't protected. A `--shrink` copy also replaces a full-size page of the same name.
- **A faded page comes out blank.** Ink of gray 160 on paper of 215 gave a white page and no lines. `--strong 15` found all 12.
- **A line that's struck twice can get no box at all.** Both such lines on a page of 12 were lost. README.md only says that one can be split.
- **A small line under a large title gets no box,** if it's under a third as tall and the title has most of the strokes. Type of 40 pixels was lost under one line of 140.
- **A steep tilt gives one box for the page.** Twelve lines were right at 6 degrees, and one box at 8.
- **A white scanner lid around darker paper stretches every box** to the leaf's whole width. `--leaf` is the stated remedy, but it has to be measured for each scan.
- **Scattered foxing makes false lines.** 1,000 specks on a page of 1,600 by 1,400 gave 24 boxes for 12 lines. 100 specks gave 12.
- **With `--columns`, a blot that's three lines tall is taken for a gutter.** Those three lines of a one-column page were each cut in two.

## 2027-01-07, second review, at 2eec820
Three more bugs, all in the printed lines. Each exits with 0, and gives no warning. The code hasn't changed since the review above, so its four still stand.

**What was tried.** All of it was drawn, and none was a real scan. The saved page's pixels weren't compared with a plain version again.
- About 1,100 pages of real type: Arabic and Hebrew with vowel marks, Greek, Vietnamese and Lao, bold and slanted letters, and sizes from 10 to 600 pixels.
- Layouts: letters, accounts, tables of contents, footnotes, large initials, crossed-out pages, sideways notes, spreads whose pages tilt opposite ways, and tilted lines of up to 30,000 pixels.
- Backdrops that are unevenly lit, in two shades, padded or around a rounded leaf. Very dark scans, and a stain with a sharp edge.
- A named pipe, standard input that's partly read, closed and full output, a limit on file size, dangling and hard links, `..` through a link, and long or non-UTF-8 names. No scan or master was harmed.
- Six scans of 0.3 to 1 billion pixels, some with windows of 3 and 1025, and one 720,200 pixels wide. The slowest run took 5 seconds. Nothing panicked.

### Bugs
This script draws the scans, with Pango and the DejaVu fonts. Run each as `tmp/main NAME.pgm page.pbm`.

```python
from ctypes import CDLL, c_double, c_void_p, string_at
lib = CDLL("libpangocairo-1.0.so.0")

def call(name, *args):
    function = getattr(lib, name)
    function.restype = c_void_p
    return c_void_p(function(*args))

def save(name, width, height, font, lines):  # The width is a multiple of 4.
    surface = call("cairo_image_surface_create", 2, width, height)
    pen = call("cairo_create", surface)
    layout = call("pango_cairo_create_layout", pen)
    call("pango_layout_set_font_description", layout,
         call("pango_font_description_from_string", font.encode()))
    for x, y, text in lines:
        call("pango_layout_set_text", layout, text.encode(), -1)
        call("cairo_move_to", pen, c_double(x), c_double(y))
        call("pango_cairo_layout_path", pen, layout)
        call("cairo_fill", pen)
    ink = string_at(call("cairo_image_surface_get_data", surface), width * height)
    grays = ink.translate(bytes(215 - 165 * cover // 255 for cover in range(256)))
    open(name, "wb").write(b"P5 %d %d 255\n" % (width, height) + grays)

def column(texts, pitch):
    return [(60, 60 + pitch * at, text) for at, text in enumerate(texts)]

save("bold.pgm", 900, 480, "DejaVu Sans Bold 30px", column([
    "my should but should in little see by any such",
    "where after without very too when may how",
    "some me being in go to no man how them",
    "there do through well upon which only have",
    "she to have we have her very very no very",
    "only or through what day into good upon long"], 60))

words = """بسم الله الرحمن الرحيم الحمد لله رب العالمين الرحمن الرحيم مالك يوم الدين اياك نعبد
    واياك نستعين اهدنا الصراط المستقيم صراط الذين انعمت عليهم غير المغضوب عليهم ولا الضالين""".split()
save("arabic.pgm", 1600, 1100, "DejaVu Sans Bold 40px",
     column([" ".join(words[at:at + 7]) for at in range(0, len(words), 7)], 80))

save("account.pgm", 2400, 400, "DejaVu Serif 40px", [
    (100, 60, "Received of John Smith"), (1750, 130, "twelve pounds ten shillings"),
    (100, 200, "Paid to the carrier"), (1750, 270, "four pounds and sixpence")])

above = "الْحَمْدُ لِلَّهِ رَبِّ الْعَالَمِينَ"
below = "إِيَّاكَ نَعْبُدُ وَإِيَّاكَ نَسْتَعِينُ"
lost = "نَسْتَعِينُ رَبِّ"
split = "نَعْبُدُ"
save("lost.pgm", 800, 480, "DejaVu Sans 50px", column([above, lost, below], 120))
save("split.pgm", 800, 480, "DejaVu Sans 50px", column([above, split, below], 120))
```

**1. `--columns` cuts one column of Arabic or bold writing into pieces, through the middle of words.**
- Input: arabic.pgm has five clean, level lines in one column, and bold.pgm has six in English. Both have only ordinary spaces. Add `--columns rtl` for the first, and `--columns ltr` for the second.
- Right answer: five boxes and six, all in block 1, the same as without the option. Neither has a gap twice as wide as its letters are tall, and rule 11 of NOTES.md says "A page with no gutter has the same boxes as without the option." README.md only admits to dividing pages that are typewritten or have grain.
- For arabic.pgm it printed 16 boxes in four blocks, so the text is read in the wrong order. Some letters are in no box, such as those in columns 744 to 833 of the third line. For bold.pgm it printed 10 boxes in four blocks. The word "where" is cut into `61 125 67 23` in block 2 and `131 125 674 29` in block 3.
- It's common. Of 50 random pages of 20 lines in each style, the option changed the boxes of 36 in bold Arabic, 2 in regular Arabic, 8 in regular Arabic with vowel marks, and 3 in bold English. It changed none in regular English, Greek or Hebrew. Arabic in two real columns was cut up too.

**2. Level lines that alternate between the left and the right are merged in pairs.**
- Input: account.pgm has two entries at the left, and each one's sum at the right on the line below. Nothing is tilted, and at least 30 blank rows run right across the page between any two lines.
- Right answer: four boxes, `102 68 473 38`, `1751 138 557 39`, `102 208 371 31` and `1751 278 524 38`. Those are what `--leaf` gives for the two halves. README.md only lets such lines share a box if their letters interlock, or they're beside a picture.
- It printed `102 68 2206 109` and `102 208 2173 108`, with or without `--columns`. Ten such lines gave five boxes without the option. A short letter's date at the right was also merged with its greeting, on the next line at the left.

**3. A short line of Arabic with vowel marks is lost, or printed as two lines.**
- Input: lost.pgm and split.pgm each have three clean, level lines of one size. The middle one has two words in the first, and one in the second. It's over 60 pixels from its neighbors.
- Right answer: three boxes, as each gives if that line has no vowel marks. In lost.pgm its ink is at `63 181 236 58`. README.md only allows a short word to be lost if it's tight against its neighbor or on tilted ruling, and NOTES.md says "Dots and accents are in the box of the nearer line."
- For lost.pgm it printed only the first and last lines. For split.pgm it printed four, with the marks at `62 188 78 17` and their word at `63 205 72 29`. Of 80 random pages with one such line of two words, one had a line too few and six had one too many.

### More known gaps, for the owner to decide
These are within the limits in README.md or NOTES.md. They were tried, and could hurt a user. None gives a warning.
- **A stain's sharp edge blacks out words on the saved page.** A round stain that's 30% darker than the paper left a thick black ring, and the words along its top couldn't be read. The boxes there grew too. README.md's remedy is to raise `--faint`, which has to be noticed and tried for each scan.
- **Sideways writing makes false lines, above all with `--columns`.** One note up the margin beside 12 lines gave 15 boxes, and 39 with the option. A page of 12 lines that was scanned sideways gave 4, and 582 with it.
- **A last column of one or two lines is merged into the first column's top lines,** even with `--columns` and a wide gutter. So the end of a text is read as part of its beginning.
- **A dark backdrop that glows near the leaf is read as part of it.** One that rose from gray 20 to 50 over the last 30 pixels or so gave 15 boxes for 10 lines.
