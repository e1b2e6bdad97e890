# Ink From Stained Pages

`ink` is a command for people who digitize manuscripts. Stains and uneven light mean that no single shade divides ink from paper, so it judges each pixel against the paper around it. It keeps all the strong ink, down to the smallest dot, and keeps faint ink only where that connects to strong ink. It saves a clean black and white page, and prints where the lines of text are. An ordinary scan of a billion pixels takes about a second.

## Cleaning a scan
Run these from the project's top. They build the command, draw a stained page to try, and clean it.

    stet build -o tmp/ink
    python3 test/manuscript.py tmp/scan.pgm
    tmp/ink tmp/scan.pgm tmp/page.pbm

The scan is a binary PGM or PPM file of up to 16 bits a sample, or `-` for standard input. The page is saved as a PBM file of the same size. The command then prints the box around each line, in pixels from the page's top left, with tabs between the fields:

    left	top	width	height
    88	41	1015	84
    88	104	1114	88
    ...

| Option | Default | Meaning |
|-|-|-|
| `--window N` | 101 | Each pixel is judged against the N by N pixels around it. N is odd, from 3 to 1025. Make it wider than the thickest stroke, and narrower than the stains. |
| `--strong N` | 30 | Strong ink is N percent darker than the local paper. Lower it for a faded page. |
| `--faint N` | 10 | Faint ink is N percent darker. Raise it if a stain's edge clings to the letters. |
| `--leaf LEFT,TOP,WIDTH,HEIGHT` | the whole scan | The lines are found within this rectangle of pixels alone. |
| `--columns ltr`, `--columns rtl` | off | Columns and two-page spreads are read in order, from the left or from the right. |
| `--shrink N` | 1 | The page is saved N times smaller each way. N is a whole number from 1 to 64. |
| `-j`, `--threads N` | every core | It uses at most this many threads. |

It exits with 1 for a damaged scan. It exits with 2 for a wrong command line, or for a file that can't be read or that changes meanwhile, and with 3 if output was lost. It won't replace a file unless that's empty or an earlier page.

**If the page has columns,** use `--columns`. It divides the page into blocks, and prints each block's lines together, with its number. This draws two pages side by side, and reads them from the left:

    python3 test/manuscript.py tmp/spread.pgm --spread
    tmp/ink tmp/spread.pgm tmp/page.pbm --columns ltr

    left	top	width	height	block
    88	55	1015	59	1
    88	119	1114	59	1
    ...
    1368	85	1015	59	2
    1368	149	1114	59	2
    ...

**If the scan shows more than the writing,** such as a ruler, a color chart, a gray backdrop or an ornamental border, use `--leaf` to say where the writing is. A dark backdrop is found without help.

    tmp/ink tmp/scan.pgm tmp/page.pbm --leaf 60,20,1180,760

**For a smaller page to read,** use `--shrink`. No dot or hairline is lost, and the boxes are printed in the small page's pixels. Here the first one becomes `22 10 254 22`.

    tmp/ink tmp/scan.pgm tmp/page.pbm --shrink 4

## What's proved, and what's only tested
It's proved that the page keeps exactly the right strokes, once each pixel has been marked as paper, faint ink or strong ink. The arithmetic of that marking is proved piece by piece. Nothing proves that a line of text is found, or that a box holds one, and [the limits below](#rules-and-limits) list pages where that goes wrong.

`stet prove --thorough` checks the proofs, which are about the fast code itself. A proof says what one step gives if it finishes. That it finishes is only tested, and the indexes, sums and sizes that the compiler can't prove right are checked at run time.

`stet test --thorough --scripts` runs the tests. They use drawn manuscripts, and nothing has been tried on real scans or photographs. Some of the random tests of lines and blocks fail on rare seeds beyond the ones that this command tries, so a longer search with `stet test --for 5m` may fail.

**Following strokes**
- Given the marks, it's proved that the page has exactly the ink that connects to a strong pixel, by sides or corners and across any number of strips. So no strong mark is lost, no stroke is cut short, and nothing that's marked as paper turns black.
- Handing over the strips' marks in order, and writing the PBM file, are only tested. The whole step is compared with a plain flood fill, and a script follows one hairline through a billion pixels.

**Marking the pixels**
- It's proved that every format's samples are turned into grays by the same formula, and that a row is refused exactly when a sample is above the header's maximum.
- It's proved that a window's sum of grays is exact, that its sum of squares is off by at most a sixteenth for each pixel, and that neither overflows. Given those totals, rounding changes no mark.
- It's proved that the shortcut for plain paper and strong ink settles no pixel wrongly, if it's given the right totals and the darkest and lightest grays nearby.
- It's only tested that each of those steps gets the right pixels, and that its answer goes to the right one. So it's only tested that the marks as a whole are right, and that nothing outside a window changes one. They're compared with sums that are taken pixel by pixel.

**Threads**
- It's proved that no strip is given to a thread twice, or drops off the waiting list, in whatever order the threads ask. Every run also checks that each strip came back exactly once.
- It's only tested that every thread count gives the same pixels and lines. Six counts from 1 to 16 are compared.

**Reading and saving**
- It's proved that no page is saved until all reading of the scan has ended without an error, including the second reading of a leaf.
- It's proved that the usual way of saving replaces a file only after a check has passed, and that the test of its first bytes accepts exactly those files that are empty, or begin with `P4` and white space.
- That any other file is left untouched is only tested. The proofs don't show that the check reads the right file. Nor do they cover a second way of saving, which has no check and is meant for devices such as /dev/null.
- It's only tested that a damaged or changing scan is refused, that a file and a pipe give the same output, and that a crash or a failed call leaves the old page or the new one.

**The leaf and its backdrop**
- It's proved that cutting a scan to the rectangle of `--leaf` fails exactly when that isn't wholly inside it, and that the second reading only starts once the scan is cut.
- Given the right pixels, it's proved that the two shortcuts over dark ground never skip eight light pixels in a line.
- Given where the backdrop is, it's proved that every part of the leaf is kept, wiped or marked again. It's kept only if none of its windows reaches the backdrop, and wiped only if it's all backdrop. If it's marked again, it has no mark on the backdrop.
- Reading the value of `--leaf`, finding the backdrop, painting over it and putting the leaf's marks together are only tested. So is the rule that neither a backdrop nor anything outside `--leaf` changes a line.

**Lines and columns**
- With `--columns`, it's proved that the areas that the page is divided into cover all of it and don't overlap. Putting the blocks in order changes none, and loses or repeats none.
- That doesn't prove that no line is lost or cut in two, since the gutters are then wiped and each area's lines are found by themselves. That's only tested, as are where the gutters fall, the blocks' order and numbers, and that `ltr` and `rtl` print the same boxes.
- Every rule about lines is only tested. Known lines are drawn with random tilts, ruling, strikes, pictures, folds and specks, and each has to be found. The line finder is also compared with a plain version, which starts from the real code's erasing of upright rules. That erasing is tested by itself.
- It's only tested that a backdrop, `--leaf` and `--columns` never change the saved page.

**The smaller page**
- Within each strip of rows, it's proved that a small pixel is black exactly when its square has ink. The small page's width and height are the full one's divided by N, rounded up.
- It's proved that converting the boxes keeps every line, in its order and its block, and gives each the smallest box that covers it. A box that's inside the full page is inside the small one, and none is empty.
- Copying the strips out and putting them together are only tested. It's also only tested that the full-size boxes are inside the page, that the page and the boxes use the same N, and that a wrong N is refused.

## Rules and limits
None of the limits gives a warning. Those that are about lines never change the saved page. NOTES.md has the rules that must always hold, and some finer ones.

### The saved page
An existing file is replaced only if it's empty, or is an earlier page, which begins with `P4` and white space. Any other is left untouched, and the command prints no lines, names the file, and exits with 2.
- Any file that begins that way passes for an earlier page. So a black and white master in PBM isn't protected, nor is a note that begins "P4 is", and a `--shrink` copy replaces a full-size page of the same name.
- The file is checked just before the page is written, so don't let another program write to that name meanwhile.
- A change to the scan while it's being read is noticed by its file's size and time of change.
- A faded page comes out blank, and has no lines. Ink of gray 160 on paper of 215 needs `--strong 15`.
- A stain's sharp edge can leave a thick black ring, which hides the words on it and stretches their boxes. Raise `--faint` for that scan.

### Lines
Lines are found from how many strokes each row crosses, across the whole page or block. They may be tilted by up to about five degrees. Without `--columns`, the whole page is one block, even if it has two columns.
- **A line can be missed.** One short word can be lost if no blank row parts it from its neighbor. So can one letter by itself, a numeral of thin stems such as II, or a short line of Arabic with vowel marks. A strip of ornament can pass for large lettering, and hide a few small lines. A line that's under a third as tall as a title gets no box, if the title has most of the strokes.
- **Lines can be merged.** Lines whose letters interlock can share a box. A tilt of over five or six degrees gives one box for the whole page.
- **Lines can be cut.** Without `--columns`, two columns that are half a line out of step can get boxes that cut through their tall letters. Two stained pages side by side, one 30 rows lower, gave 21 such boxes for 22 lines.
- **There can be too many.** A picture, a patch of grain or a clump of specks can get a box. Scattered foxing and an ornamental border can get many, and so can writing that runs sideways, above all with `--columns`. A short Arabic line's vowel marks can be printed as a line of their own.
- **A box can be too large.** It takes in the specks, ruling, border or large initial that are beside its letters.

### Lines at the left and the right
An entry at the left and a sum lower down at the right may be two level lines, or one tilted line. The page takes the tilt that lines up the most strokes, unless the words themselves slope another way, and reading it their way gives more lines. So level lines get a box each, and on a page that's really tilted, an entry and its sum share one.
- A word's slope is measured from one stretch of 64 pixels to the next, or by 64ths of a page that's wider than 4,096. So short entries say little about a slight tilt, and can be parted from their sums or wrongly paired.
- Two level lines of one short word each can be merged, if they're only a row or two apart and nearly side by side.

### Ruling
Squared paper, a ledger's columns and double margins give just the lines that are written on them. The saved page keeps its ruling.

An upright rule is an unbroken stroke that leans by up to about seven degrees, and is at least 64 pixels long, and 32 times as long as it's thick. It doesn't end in a short bar, as a large letter's stem does. Upright rules are left out when the lines are looked for, and a level rule is no line. A box still takes in the ruling that's right beside its letters, up to about two letters' heights above and below them.
- Upright rules that are shorter, thicker or dashed can be read as letters. So the empty rows of a small table can be printed, or hide a short entry.
- A bare stroke of a very large, slender letter is taken for a rule.
- A thick rule that runs through a short word is a strike, and can hide the word if it leaves too little showing.
- Tilted ruling can lose a short word or add a line.

### Pictures
Lines beside a picture get a box each. A box may take in the part of the picture that's beside it, and the picture may get boxes of its own. The saved page keeps the picture.

A picture is ink that runs down past two of the lines beside it with no blank row, and is evenly fuller than letters are, which means that it's over three times as tall as its strokes are apart. If it's over eight times, running past one line is enough. It's left out when the lines are looked for.
- That goes by shape alone, and needs lines with blank rows between them to go by.
- A sparse or uneven picture, such as an outline or a scribble, is read as writing, in whole or in part. What's left of it can join lines, or hide a line of one short word.
- A small picture that's beside one line is in that line's box.
- Large, narrow lettering that stands beside several small lines can be taken for a picture.

### Struck lines
A line that's struck through once gets one box, and two lines with a rule between them get two. A long stroke is a strike if most of the letters' strokes on each side run through it to the other, and the two parts together are from half to twice as tall as the page's usual small letters.
- Two lines that both touch a rule look just like one struck line of twice the height. So a struck heading of over twice the usual height gets two boxes. And two lines whose letters mostly touch a rule from both sides get one, unless most of the page's writing is in other lines of their size.
- A grid of just two rows can pass for a struck line too, as can thick ruling that's deeply frayed, or a patch of dense grain.
- A strike has to leave a third of the small letters' height showing, which is at least 6 rows, with 2 on each side.
- A line that's struck twice can be split, or get no box at all. One short word can be split too, above all on ruling.

### Columns and spreads
With `--columns`, each block has its own lines, tilt and usual letter height, and the blocks are numbered as they're printed. A heading over two columns is block 1. With `ltr` the left column is then block 2, and with `rtl` the right one is. A page with no gutter has the same boxes as without the option, all in block 1.

A gutter is a gap that's at least twice as wide as the small letters are tall, with at least three lines on each side. It may lean by up to about five degrees.
- Any shape of a letter's size fills a gap, whatever its script or weight, and even if it stands on ruling. In Arabic, the letters' height is usually that of the tall ones, so a gutter has to be about one and a half times the type's size.
- A gutter that runs the whole height of the writing divides it first. Otherwise it's divided above and below the lines that cross one, starting with the gutter that has the fewest. Each part is then divided in the same way.
- Up to a third of a column's lines can poke into a gutter, and they stay in their column. A line crosses it if it reaches from one column into the other, with only spaces on the way. So does a short line that's centered in the gutter, with no line beside it.
- Rules, folds, ruling and specks inside a gutter are left out of the boxes, unless they're right beside the letters.

That goes by the gaps alone, and not by what the writing means, so it has these limits.
- A table of three rows or more is read column by column, if its gaps are wide enough. So are verse numbers or notes in a margin. Typewritten spaces can be as wide as a gutter, above all in Arabic.
- One or two lines are no column. So a short note joins the block beside it, and shares a box with any line that it's level with. A last column that short is merged into the top lines of the one beside it.
- A line that pokes to within a word's space of the line beside it counts as crossing. A heading is cut in two if it has a gap as wide as a gutter there, or an unusually wide space right at a column's edge. A full stop doesn't fill a gap, and a fold that hides a whole letter makes one.
- Blocks are divided right across or right down. So if one heading is over the first two columns, and another is over the last two, one of them is read with the line beside it.
- A picture isn't a heading, and doesn't part the columns above it from those below.
- A column has to have letters that mostly stand in line, so a patch of grain seldom passes for one, and a very uneven hand can be missed. So can a column of short words that's under half the page's usual height.
- A blot that's three lines tall can be taken for a gutter, and cut those lines in two.
- A page number of one digit can be lost in a gutter, if it has no dashes.
- A fold outside any gutter, as beside a blank page, is read as it is without the option. Use `--leaf` for that.

### A dark backdrop
If the leaf lies on a dark backdrop, the lines are found on the leaf alone, as if it had been scanned bare. Their boxes are still counted from the scan's top left. The saved page is always of the whole scan, so it shows the backdrop's rim and grain, and can lack pale writing right beside it.

A backdrop is a solid band of gray 64 or darker that runs along the scan's edge from a corner, and ends sharply at the leaf. It fills that edge, or borders the leaf for a quarter of the scan's longer side. It reaches straight in until it meets something lighter than itself, other than a speck of under 8 pixels.
- Ink or a stain that fits that is taken for backdrop, such as a black rule along a whole edge. So is a stroke that touches a backdrop and is about as dark, as far as it runs straight in, though thin strokes at a straight, level edge are spared.
- A sliver of ink that lies along a level edge, one pixel thick, is spared too. But it counts as the leaf's edge if it's as dark as the backdrop, runs into the leaf's corner, or is on an edge that has slivers along a third of it. So a leaf that's cropped through its writing can have other boxes on a backdrop than bare, usually by a pixel or a letter.
- A backdrop that doesn't fit is read as part of the leaf, and can add false lines. That goes for a small wedge in one corner, and for one that's lighter than gray 64, fades in like a shadow, glows near the leaf or shows through a hole. It also goes for a ruler, a label or lint of 8 pixels or more that lies on the backdrop.
- A leaf that sits in the scan's very corner is missed if it's under a quarter of the scan both ways.

### Saying where the leaf is
A ruler, a gray backdrop or a border is read as part of the leaf, and can stretch or spoil every box. So can a white scanner lid around darker paper. Give `--leaf` the leaf's rectangle, or for an ornamental border, the part that's inside it.

The lines are then exactly those of a scan that's cut to that rectangle, so a dark backdrop inside it is found as usual. Their boxes are still counted from the whole scan's top left. The saved page is the same as without the option, and damage anywhere in the scan is still refused. It's a wrong command line unless the rectangle is at least 1 by 1 and wholly inside the scan.

### A smaller page
With `--shrink`, the scan is cleaned at full size, as always. That page is then divided into N by N squares from its top left, and each becomes one pixel. A square is black if it has any ink at all, and white if it's all paper. The width and height are rounded up, so the last squares may be partial.

The lines are found at full size too, so the same ones are printed, in the same order and blocks. Each box is the smallest that covers its full-size box. `--window` and `--leaf` are still given in the scan's pixels.
- The writing comes out bolder, since a stroke grows to fill the squares that it touches. A gap of under two squares can close, so keep N to about a sixth of the small letters' height, or less.
- A speck becomes a whole pixel, and dense grain, as on a backdrop, can turn solid black.
- Neighboring lines' boxes can overlap, or even be the same.

### How often the lines went wrong
These trials were on drawn pages, and aren't part of the tests.

| Pages | What went wrong |
|-|-|
| Tilted, with entries and sums | 5 of 200 had some parted or wrongly paired. |
| Tilted, with lines that alternate sides | 47 of 200 had some merged or cut. |
| Ruled | Of 1,200, none had a line too many or too few when level, 3 did at up to three degrees, and 21 at three to five. |
| With a picture | 16 of 1,000 had a wrong line, and 9 of those were scribbles. |
| With struck lines | 10 of 1,000 had a line too many or too few, and 96 of 946 with ruling. Without the strikes, looking for them changed one ruled page. |
| Columns with headings, rules, folds and a tilt | 39 of 894 had a block or a line too many or too few, mostly from a heading that was cut after punctuation. In typewriter type, 41 of 106 did. |
| Two columns of bold Arabic | 2 of 200 had the wrong blocks. |
| One column, with `--columns` | None of 894 was divided, but 4 of 106 typewritten ones were, and up to 3 of 300 with a patch of grain. |
| The same, in each of several scripts and weights | Of 200 each, none was divided but 1 in very light type, and 17 in typewritten Arabic. |
| Cropped through the writing, on a backdrop | 265 of 4,000 had other boxes than bare, and 5 of those had a line more or less. |

### Speed and memory
These are for drawn manuscripts of 30,000 by 33,000 pixels, in files that the system has cached, on four cores with AVX-512. They include syncing the page to the disk.

| Scan | Bare | On a backdrop |
|-|-|-|
| 8-bit gray | 0.4 s, 85 MB | 0.6 s, 145 MB |
| 8-bit color | 0.6 s, 95 MB | 0.7 s, 115 MB |
| 16-bit color | 0.9 s, 90 MB | 1.0 s, 160 MB |

- Time and memory both grow with the amount of ink and grain. A gray scan of squared paper takes 0.7 seconds and 255 MB, or 6 to 8 seconds if a hatched picture fills a quarter of it.
- With `--leaf`, the rectangle is read and cleaned a second time. If it's most of a gray scan, that adds about 0.3 seconds and up to 90 MB.
- `--columns` adds about 0.5 seconds and 60 MB for 23 columns. For 200 columns of small letters, or 75,000 blocks, it adds up to 2 seconds and 350 MB. On squared paper it adds about 2.5 seconds. A billion pixels of pure grain take 32 seconds and up to 1.7 GB with it.
- `--shrink` makes a manuscript a little quicker, since there's less to save, and takes about the same memory. A billion pixels of pure grain take up to 0.3 seconds longer with it.
- A window of 401 takes about as long, and 40 MB more. With only AVX2, it all takes about a fifth longer.
- A file's pixels are never all in memory, unless the scan is under 256 pixels wide. A pipe's are, at a byte each, so the gray scans then take 1.1 to 1.3 seconds and 1.1 GB.
- A scan that's nearly all backdrop, with light specks everywhere, takes about 5 seconds for each billion pixels. A very long, narrow scan on a backdrop is slower still, at 6 seconds for each million rows.

## Finding your way in the code
Each name below is a module in src/. Each core reads, marks and traces one strip of the scan at a time (`cleaning`). The count of threads changes which core gets a strip, and never the strips themselves.
1. `sieve` builds summed-area tables of cells of 8 by 8 pixels. From those, `limits` puts bounds on each window's mean and variance, which settles most pixels as paper or strong ink.
2. For the rest, `summed_area` gives each window's totals, and `marks` applies Sauvola's rule. The two percentages are its k, so they ask for less where the contrast is high. The rule is applied in single precision, and again in whole numbers wherever rounding could matter.
3. `strokes` floods the ink in each strip, joins the pieces across the seams, and keeps those that have a strong pixel.
4. If `backdrop` finds one, `leaf` gives the leaf a page of its own, and only its `rim` has to be marked again. With `--leaf`, the steps so far are done again on the rectangle alone. That's the last of the reading.
5. With `--columns`, `blocks` divides the page. `phrases` finds where the writing is, `gutters` looks for the valleys between phrases, `regions` cuts along those, and `wiping` clears them.
6. `lines` finds each block's lines while the page is being saved. It erases upright `ruling` and `pictures`, levels the `tilt`, and cuts the rest into `bands`. `judging` keeps those that are lines, with the help of `strikes`, and `boxes` measures them.
7. With `--shrink`, `shrinking` makes the small page, and converts the boxes just before they're printed.

Most of the proofs' steps are in src/proofs, and the plain versions that tests compare with are in src/plain. The tests of the whole command are in src/main.tests and src/command, and run it through src/command/running.tests. The scripts in test/ run the built program through test/ink.py.
