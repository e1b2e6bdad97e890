# Ink From Stained Pages

`ink` separates ink from stained, unevenly lit paper in giant manuscript scans. It saves a clean black and white page, and prints where the lines of text are.

    stet build -o tmp/ink
    python3 test/manuscript.py tmp/scan.pgm    # draws a stained page to try
    tmp/ink tmp/scan.pgm tmp/page.pbm

The scan is a binary PGM or PPM file of up to 16 bits a sample, or `-` for standard input. The page is a PBM file of the same size, unless `--shrink` makes it smaller. Each line's box is printed in the page's pixels from the top left, with tabs between the fields:

    left	top	width	height
    88	41	1015	84
    88	104	1114	88
    ...

| Option | Default | Meaning |
|-|-|-|
| `--window N` | 101 | Each pixel is judged against the N by N pixels around it. N is odd, from 3 to 1025. Make it wider than the thickest stroke, and narrower than the stains. |
| `--strong N` | 30 | Strong ink is N percent darker than the local paper. Lower it for a faded page. |
| `--faint N` | 10 | Faint ink is N percent darker. Raise it if a stain's edge clings to the letters. |
| `--leaf LEFT,TOP,WIDTH,HEIGHT` | the whole scan | Find the lines within this rectangle of pixels alone. Use it for a ruler, a color chart, a gray backdrop or an ornamental border. |
| `--columns ltr`, `--columns rtl` | off | Read columns and two-page spreads in order, from the left or from the right. |
| `--shrink N` | 1 | Save the page N times smaller each way, and print the boxes in its pixels. N is a whole number from 1 to 64. |
| `-j`, `--threads N` | every core | The most threads to use. |

It exits with 1 for a damaged scan, 2 for a wrong command line or a file that can't be read or that changes meanwhile, and 3 if output was lost.

An existing file is replaced only if it's empty, or is an earlier page, which begins with `P4` and white space. Any other is left untouched: the command prints no lines, names the file, and exits with 2. The file is checked just before the page is written, so don't let another program write to that name meanwhile. Any file that begins that way passes for an earlier page. So a black and white master in PBM isn't protected, nor a note that begins "P4 is", and a `--shrink` copy replaces a full-size page of the same name.

## Where the page goes wrong
Neither of these gives a warning.
- A faded page comes out blank, and has no lines. Ink of gray 160 on paper of 215 needs `--strong 15`.
- A stain's sharp edge can leave a thick black ring, which hides the words on it and stretches their boxes. Raise `--faint` for that scan.

## A smaller page for reading
    tmp/ink tmp/scan.pgm tmp/page.pbm --shrink 4

**How it's made.** The scan is cleaned at full size, as always. That page is then divided into N by N squares from its top left, and each becomes one pixel. A square is black if it has any ink at all, and white if it's all paper. So no dot is lost, and no hairline is broken. The width and height are rounded up, so the last squares may be partial.

The lines are found at full size too, so the same ones are printed, in the same order and blocks. Each box is the smallest that covers its full-size box: with N of 4, `15 13 100 12` becomes `3 3 26 4`. `--window` and `--leaf` are still given in the scan's pixels.

**Its limit.** The writing comes out bolder, since a stroke grows to fill the squares that it touches. A gap of under two squares can close, so keep N to about a sixth of the small letters' height, or less. A speck becomes a whole pixel, and dense grain, as on a backdrop, can turn solid black. Neighboring lines' boxes can overlap, or even be the same.

## A ruler, a gray backdrop or a border
Those are read as part of the leaf, and can spoil every box. So can a white scanner lid around darker paper, which stretches the boxes to the leaf's whole width. The remedy is to say where the leaf is, or for an ornamental border, the part that's inside it:

    tmp/ink tmp/scan.pgm tmp/page.pbm --leaf 60,20,1180,760

The lines are then exactly those of a scan that's cut to that rectangle, so a dark backdrop inside it is found as usual. Their boxes are still counted from the whole scan's top left. The saved page is the same as without the option, and damage anywhere in the scan is still refused. It's a wrong command line unless the rectangle is at least 1 by 1 and wholly inside the scan.

## Columns and spreads
With `--columns`, the page is divided into blocks, and each has its own lines, tilt and usual letter height. Take a page that's laid out like this:

          BEGINNING ONE
    Here runs    and after
    all of the   it goes on
    first one    more

    tmp/ink tmp/scan.pgm tmp/page.pbm --columns ltr

    left	top	width	height	block
    86	12	148	12	1
    14	40	100	12	2
    14	66	108	12	2
    14	92	100	12	2
    172	40	100	12	3
    172	66	108	12	3
    172	92	44	12	3

With `rtl`, the right column is block 2 and the left is block 3. Blocks are numbered as they're printed. A page with no gutter has the same boxes as without the option, all in block 1. The saved page never changes.

**The rule.** A gutter is a gap that's at least twice as wide as the small letters are tall, with at least three lines on each side. It may lean by up to about five degrees.
- Any shape of a letter's size fills a gap, whatever its script or weight, and even if it stands on ruling. In Arabic, the letters' height is usually that of the tall ones, so a gutter has to be about one and a half times the type's size.
- A gutter that runs the whole height of the writing divides it first. Otherwise it's divided above and below the lines that cross one, starting with the gutter that has the fewest. Each part is then divided in the same way.
- Up to a third of a column's lines can poke into a gutter, and they stay in their column. A line crosses it if it reaches from one column into the other, with only spaces on the way. So does a short line that's centered in the gutter, with no line beside it.
- Rules, folds, ruling and specks inside a gutter are left out of the boxes, unless they're right beside the letters.

**Its limit.** The rule goes by the gaps alone, and not by what the writing means.
- A table of three rows or more is read column by column, if its gaps are wide enough. So are verse numbers or notes in a margin. A note of one or two lines is no column, so it joins the block beside it, and shares a box with any line that it's level with.
- A line that pokes to within a word's space of the line beside it counts as crossing. A heading is cut in two if it has a gap as wide as a gutter there, or an unusually wide space right at a column's edge. A full stop doesn't fill a gap, and a fold that hides a whole letter makes one.
- Blocks are divided right across or right down. So if one heading is over the first two columns, and another is over the last two, one of them is read with the line beside it.
- A picture isn't a heading, and doesn't part the columns above it from those below. A column has to have letters that mostly stand in line, so a patch of grain seldom passes for one, and a very uneven hand can be missed. So can a column of short words that's under half the page's usual height.
- A last column of only one or two lines is no column either, so it's merged into the top lines of the one beside it.
- A blot that's three lines tall can be taken for a gutter, and cut those lines in two.
- A fold outside any gutter, as beside a blank page, is read as it is without the option. Use `--leaf` for that.
- Of 894 drawn pages of real type, with headings, rules, folds and a tilt, 39 had a block or a line too many or too few. Most that were looked at had a heading cut after a punctuation mark. In typewriter type, whose spaces are wide, 41 of 106 did. Of pages with one column, none of 894 was divided, but 4 of 106 typewritten ones were.
- Of 200 pages of one column in each of several scripts and weights, none was divided but 1 in very light type, and 17 in typewritten Arabic, whose spaces are as wide as a gutter. With a patch of grain, up to 3 of 300 were. Of 200 with two columns of bold Arabic, 2 had the wrong blocks.

## Where the lines go wrong
Lines are found from how many strokes each row crosses, across the whole page or block. That can go wrong without a warning, though it never changes the saved page.
- **Missing.** A line of one short word can be lost if no blank row parts it from its neighbor. So can one letter by itself, or a numeral of thin stems such as II. A strip of ornament can pass for large lettering, and hide a few small lines. A line that's under a third as tall as a title gets no box, if the title has most of the strokes. A short line of Arabic with vowel marks can be lost.
- **Merged.** Lines whose letters interlock can share a box. A tilt of over five or six degrees gives one box for the whole page.
- **Too many.** A picture, a patch of grain or a clump of specks can get a box. Scattered foxing can get many, and so does an ornamental border, unless `--leaf` leaves it out. So does writing that runs sideways, above all with `--columns`. A short Arabic line's vowel marks can be printed as a line of their own.
- **Too large.** A box takes in the specks, ruling, border or large initial that are beside its letters.

## Lines at the left and the right
An entry at the left and a sum lower down at the right may be two level lines, or one tilted line.

**The rule.** The page takes the tilt that lines up the most strokes, unless the words themselves slope another way, and reading it their way gives more lines. So level lines get a box each, and on a page that's really tilted, an entry and its sum share one.

**Its limit.** A word's slope is measured from one stretch of 64 pixels to the next, or from one 64th of a wider page than 4,096.
- Short entries say little about a slight tilt. Of 200 drawn tilted pages of entries and sums, 5 had some of them parted or wrongly paired. Of 200 tilted pages whose lines alternate, 47 still had some merged or cut.
- Two level lines of one short word each can still be merged, if they're only a row or two apart and nearly side by side.

## Ruling
Squared paper, a ledger's columns and double margins give just the lines that are written on them. The saved page keeps its ruling.

**The rule.** An upright rule is an unbroken stroke that leans by up to about seven degrees, and is at least 64 pixels long, and 32 times as long as it's thick. It doesn't end in a short bar, as a large letter's stem does. Upright rules are left out when the lines are looked for, and a level rule is no line. A box still takes in the ruling that's right beside its letters, up to about two letters' heights above and below them.

**Its limit.**
- Upright rules that are shorter, thicker or dashed are read as letters. So the empty rows of a small table can still be printed, or hide a short entry.
- A bare stroke of a very large, slender letter is taken for a rule.
- A thick rule that runs through a short word is a strike, and can hide the word if it leaves too little showing.
- Tilted ruling can still lose a short word or add a line. Of 1,200 drawn ruled pages, none had a line too many or too few when level, 3 did at up to three degrees, and 21 at three to five.

## Pictures
Lines beside a picture get a box each. A box may take in the part of the picture that's beside it, and the picture may get boxes of its own. The saved page keeps the picture.

**The rule.** A picture is ink that runs down past two of the lines beside it with no blank row, and is evenly fuller than letters are: it's over three times as tall as its strokes are apart. If it's over eight times, running past one line is enough. It's left out when the lines are looked for.

**Its limit.** The rule goes by shape alone, and needs lines with blank rows between them to go by.
- A sparse or uneven picture, such as an outline or a scribble, is read as writing, in whole or in part. What's left of it can still join lines, or hide a line of one short word. Of 1,000 drawn pages with a picture, 16 had a wrong line, and 9 of those were scribbles.
- A small picture that's beside one line is in that line's box.
- Large, narrow lettering that stands beside several small lines can be taken for a picture.

## Struck lines
A line that's struck through once gets one box. Two lines with a rule between them get two.

**The rule.** A long stroke is a strike if most of the letters' strokes on each side run through it to the other, and the two parts together are from half to twice as tall as the page's usual small letters.

**Its limit.** Two lines that both touch a rule look just like one struck line of twice the height.
- So a struck heading of over twice the usual height still gets two boxes. And two lines whose letters mostly touch a rule from both sides get one, unless most of the page's writing is in other lines of their size.
- A grid of just two rows can pass for a struck line too, as can thick ruling that's deeply frayed, or a patch of dense grain.
- A strike has to leave a third of the small letters' height showing, which is at least 6 rows, with 2 on each side. A line that's struck twice can still be split, or get no box at all. One short word can be split too, above all on ruling.
- Of 1,000 drawn pages of real type, with 4,254 struck lines, 10 had a line too many or too few. With ruling, 96 of 946 did. Without the strikes, looking for them changed one ruled page, where a rule ran through a short word's tall letters.

## A dark backdrop
If the leaf lies on a dark backdrop, the lines are found on the leaf alone, as if it had been scanned bare. Their boxes are still counted from the scan's top left. The saved page is always of the whole scan, so it shows the backdrop's rim and grain, and can lack pale writing right beside it.

**The rule.** A backdrop is a solid band of gray 64 or darker that runs along the scan's edge from a corner, and ends sharply at the leaf. It fills that edge, or borders the leaf for a quarter of the scan's longer side. It reaches straight in until it meets something lighter than itself, other than a speck of under 8 pixels.

**Its limit.** The rule goes by shape and shade alone.
- Ink or a stain that fits it is taken for backdrop, such as a black rule along a whole edge. So is a stroke that touches a backdrop and is about as dark, as far as it runs straight in, though thin strokes at a straight, level edge are spared.
- A sliver of ink that lies along a level edge, one pixel thick, is spared too. But it counts as the leaf's edge if it's as dark as the backdrop, runs into the leaf's corner, or is on an edge that has slivers along a third of it.
- So a leaf that's cropped through its writing can have other boxes on a backdrop than bare, usually by a pixel or a letter. Of 4,000 such drawn leaves, 265 did, and 5 of those had a line more or less.
- A backdrop that doesn't fit it is read as part of the leaf, such as a small wedge in one corner, or one that fades in like a shadow or glows near the leaf, which can add false lines. So is a backdrop that's lighter than gray 64, and one that shows through a hole. So is a ruler, a label or lint of 8 pixels or more that lies on the backdrop. A ruler or a gray backdrop beside the writing stretches every line's box, unless `--leaf` leaves it out. A leaf that sits in the scan's very corner is missed if it's under a quarter of the scan both ways.

## How it works
Each core takes a stretch of the scan's strips, and reads, marks and traces one strip at a time (`cleaning`).
1. `sieve` builds summed-area tables of cells of 8 by 8 pixels. From those, `limits` puts bounds on each window's mean and variance, which settles most pixels as paper or strong ink.
2. For the rest, `summed_area` builds the difference between two rows of the full tables, with a pass over columns and another over the row. `marks` takes each window's mean and variance from that, and marks strong and faint ink by Sauvola's rule. The two percentages are its k, so they ask for less where the contrast is high. The rule is applied in single precision, and again in whole numbers wherever rounding could matter.
3. `strokes` floods the ink in each strip, joins the pieces across the seams, and keeps those that have a strong pixel. Nothing is dropped for its size.
4. If `backdrop` finds one, `leaf` gives the leaf a page of its own, to get the lines. Only its `rim` has to be marked again. With `--leaf`, the steps so far are done again on the rectangle alone. That's the last of the reading.
5. `tilt` and `lines` level the writing, and cut it at the gaps between lines, other than those that `strikes` finds to be struck letters. Upright `ruling`, and `pictures` beside the lines, are left out of that. It's all done while the page is being saved.
6. With `--columns`, that's done for each of the `blocks`. `stems` finds the upright strokes at any size, and `phrases` chains them along the lines, and grows them over the `shapes` of the other letters. `gutters` looks for valleys between the phrases, `regions` cuts the page along seams that go around them, and `wiping` clears the gutters.
7. With `--shrink`, `shrinking` makes the small page from the full one on every core, and converts the boxes just before they're printed.

## Speed and memory
These are for drawn manuscripts of 30,000 by 33,000 pixels, in files that the system has cached, on four cores with AVX-512. They include syncing the page to the disk.

| Scan | Bare | On a backdrop |
|-|-|-|
| 8-bit gray | 0.4 s, 85 MB | 0.6 s, 145 MB |
| 8-bit color | 0.6 s, 95 MB | 0.7 s, 115 MB |
| 16-bit color | 0.9 s, 90 MB | 1.0 s, 160 MB |

- Time and memory both grow with the amount of ink and grain. A gray scan of squared paper takes 0.7 seconds and 255 MB.
- With `--leaf`, the rectangle is read and cleaned a second time. If it's most of a gray scan, that adds about 0.3 seconds and up to 90 MB.
- `--columns` adds about 0.5 seconds and 60 MB for 23 columns. For 200 columns of small letters, or 75,000 blocks, it adds up to 2 seconds and 350 MB. On squared paper it adds about 2.5 seconds. A billion pixels of pure grain take 32 seconds and 1.7 GB with it.
- `--shrink` makes a manuscript a little quicker, since there's less to save, and takes about the same memory. A billion pixels of pure grain take up to 0.3 seconds longer with it.
- A window of 401 takes about as long, and 40 MB more. With only AVX2, it all takes about a fifth longer.
- A file's pixels are never all in memory, unless the scan is under 256 pixels wide. A pipe's are, at a byte each, so the gray scans then take 1.1 to 1.3 seconds and 1.1 GB.
- The slowest scan of an ordinary shape is nearly all backdrop, with light specks everywhere. It takes about 5 seconds for each billion pixels. A very long, narrow scan on a backdrop is slower still, at 6 seconds for each million rows.

## What's proved, and what's tested
The proofs are about the fast code itself, and most of their steps are in src/proofs. Two gaps apply to all of them:
- A proof says what one step gives if it finishes. That it finishes, without a failed check, is only tested.
- Nothing proves that a line of text is found, or that a box holds one. That's only tested, and "Where the lines go wrong" lists known failures.

### Following strokes
**Proved.** Each pixel is first marked as paper, faint ink or strong ink. Given those marks, the page has exactly the ink that connects to a strong pixel, by sides or corners and across any number of strips. So no strong mark is lost, no stroke is cut short, and nothing that's marked as paper turns black. That covers the work within each strip, and joining the strips.

**Only tested.** Handing over the strips' marks in order, and turning the page into a PBM file. The whole step is also compared with a plain flood fill, on random pages and on every page of 3 by 3 pixels. A script follows one winding hairline through a billion pixels.

### The marks
Pixels are marked by Sauvola's rule. Each piece of its arithmetic is proved by itself. That the marks as a whole are right is only tested.

**Proved.**
- In every format, a row of samples is turned into grays by the same formula. The row is refused exactly when a sample is above the header's maximum.
- Moving a window down keeps its columns' totals exact. From those, the sum of its grays is exact, and the sum of their squares is off by at most a sixteenth for each pixel. Neither overflows.
- Given those totals, rounding changes no mark. The quick arithmetic either agrees with the rule, or says that the pixel is too close to call. The code for those pixels applies the rule exactly.
- The sieve, a shortcut for pixels that are plainly paper or strong ink, settles none wrongly if it's given the right totals and the darkest and lightest grays nearby.

**Only tested.** That each of those is given the right pixels, columns and cells, and that its answer goes to the right pixel. So it's only tested that nothing outside a window changes a mark. The marks and the sieve's tables are compared with sums taken pixel by pixel. That the sieve settles most pixels is only tested too.

### Threads
**Proved.** When the scan's strips are shared among the threads, none is given out twice, and none drops off the waiting list, in whatever order the threads ask.

**Checked on every run.** That each strip came back exactly once.

**Only tested.** That every thread count gives the same pixels and lines. Six counts from 1 to 16 are compared. It's also tested that nothing a thread has left from earlier strips changes the next one. The count changes which core gets a strip, and never the strips themselves.

### Reading and saving
**Proved.**
- No page is saved until all reading of the scan has ended without an error. That includes the second reading of a leaf.
- The usual way of saving replaces a file only after a check of it has passed.
- The test of a file's first bytes accepts exactly those files that are empty, or begin with `P4` and white space. So it accepts any binary PBM file, whoever made it.

**Only tested.**
- That damaged scans are refused, and that a file and a pipe give the same output in every format.
- That a scan is refused if it's rewritten or cut short while it's being read. That goes by the file's size and time of change.
- That any other file is left untouched. The proofs don't show that the check applies that test to the right file. Nor do they cover a second way of saving, which has no check, and is meant for devices such as /dev/null.
- That a crash or a failed call leaves the old page or the new one.

### The backdrop and the lines
**Proved.**
- Cutting a scan to the rectangle of `--leaf` fails exactly when that isn't wholly inside it. The second reading only starts once the scan is cut.
- The search for the leaf's edge has two shortcuts for skipping dark ground. Given the right pixels, neither skips eight light ones in a line.
- Given where the backdrop is, every part of the leaf is kept, wiped or marked again. It's kept only if none of its windows reaches the backdrop, and wiped only if it's all backdrop. If it's marked again, it has no mark on the backdrop.

**Only tested.**
- Finding where the backdrop is, painting over it, and putting the leaf's marks together. The backdrop, leaf and lines are compared with the plain versions in src/plain, on random scans.
- That a backdrop changes no line, within the limits above. Drawn leaves on random backdrops are compared with the bare leaf if they're level, and with what was written if they're askew, ragged or blurred. test/cropped.py does that for leaves that are cropped through their writing. Dim and shadowed pages have to keep their lines.
- That nothing outside `--leaf` changes a line, and that the option never changes the saved page. Random scenes are laid in random surrounds, in every format, and compared with the cut scan's lines and the whole scan's page. Reading the option's value is only tested too.
- How clean the page is, and where its lines are. Known lines are drawn with random ruling and specks, and with random pictures above and beside them, and each has to be found.
- That ruling makes no line and hides none. Known lines are drawn on random sheets of squares, ledgers and margins, and test/ledger.py reads a billion pixels of squares with a picture. The plain version of the lines is given the page that the real code erased the rules from, so erasing them is tested by itself, on known rules and letters.
- That level lines get a box each. Known lines are put anywhere across random pages.
- That a struck line is one line, and a rule joins no two. Known lines are drawn with random strikes, which mustn't change a box. Ruled pages are compared with a plain version that doesn't look for strikes.

### Columns
**Proved.**
- However the gutters fall, the areas that the page is divided into cover all of it, and don't overlap.
- Putting the blocks in order, for either direction, changes none and loses or repeats none.

**Only tested.**
- That no line is lost or cut in two. The proof doesn't show that, since the gutters are then wiped, and each area's lines are found by themselves. It's tested on known lines, and random divisions have to give back each pixel once. A page number of one digit can still be lost in a gutter, if it has no dashes.
- Where the gutters are, the order of the blocks, their numbers, and that `ltr` and `rtl` print the same boxes. Known columns, headings and spreads are drawn with random sizes, tilts, ruling, folds and specks, and each line has to be found in its block. Columns of solid, flat and joined-up letters have to give the boxes that each has alone.
- That the option never changes the saved page, that `--leaf` gives the cut scan's blocks, and that the count of threads doesn't matter. test/columns.py reads stained spreads, and a billion pixels in 24 columns.

### The smaller page
**Proved.**
- Within each strip of rows, a small pixel is black exactly when its square has ink. The small page's width and height are the full one's divided by N, rounded up.
- Converting the boxes keeps every line, in its order and its block, and gives each the smallest box that covers it. If a box isn't empty and is inside the full page, the same is true on the small one.

**Only tested.**
- Copying the strips out of the full page, and putting the small ones together. Random pages are compared with a version that goes pixel by pixel.
- That the full-size boxes are inside the page, that the command uses the same N for the page and the boxes, and that it refuses a wrong N. Random scenes, with and without `--leaf` and `--columns`, are compared with their full-size page and boxes.
- That `--shrink 1` changes nothing, and that the count of threads doesn't matter. test/shrink.py checks every pixel and box for each N, and a billion pixels for three of them.

All of it was tried on drawn manuscripts, and not on real scans or photographs. The indexes, sums and sizes that the compiler can't prove right are checked at run time.
