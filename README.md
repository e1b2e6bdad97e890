# Ink From Stained Pages

`ink` separates ink from stained, unevenly lit paper in giant manuscript scans. It saves a clean black and white page, and prints where the lines of text are.

    stet build -o tmp/ink
    python3 test/manuscript.py tmp/scan.pgm    # draws a stained page to try
    tmp/ink tmp/scan.pgm tmp/page.pbm

The scan is a binary PGM or PPM file of up to 16 bits a sample, or `-` for standard input. The page is a PBM file of the same size. Each line's box is printed in pixels from the top left, with tabs between the columns:

    left	top	width	height
    88	41	1015	84
    88	104	1114	88
    ...

| Option | Default | Meaning |
|-|-|-|
| `--window N` | 101 | Each pixel is judged against the N by N pixels around it. N is odd, from 3 to 1025. Make it wider than the thickest stroke, and narrower than the stains. |
| `--strong N` | 30 | Strong ink is N percent darker than the local paper. Lower it for a faded page. |
| `--faint N` | 10 | Faint ink is N percent darker. Raise it if a stain's edge clings to the letters. |
| `-j`, `--threads N` | every core | The most threads to use. |

It exits with 1 for a damaged scan, 2 for a wrong command line or a file that can't be read or that changes meanwhile, and 3 if output was lost.

## A dark backdrop
If the leaf lies on a dark backdrop, the lines are found on the leaf alone, as if it had been scanned bare. Their boxes are still counted from the scan's top left. The saved page is always of the whole scan, so it shows the backdrop's rim and grain, and can lack pale writing right beside it.

**The rule.** A backdrop is a solid band of gray 64 or darker that runs along the scan's edge from a corner, and ends sharply at the leaf. It fills that edge, or borders the leaf for a quarter of the scan's longer side. It reaches straight in until it meets something lighter than itself, other than a speck of under 8 pixels.

**Its limit.** The rule goes by shape and shade alone.
- Ink or a stain that fits it is taken for backdrop, such as a black rule along a whole edge. So is a stroke that touches a backdrop and is about as dark, as far as it runs straight in, though thin strokes at a straight, level edge are spared.
- A sliver of ink that lies along a level edge, one pixel thick, is spared too. But it counts as the leaf's edge if it's as dark as the backdrop, runs into the leaf's corner, or is on an edge that has slivers along a third of it.
- So a leaf that's cropped through its writing can have other boxes on a backdrop than bare, usually by a pixel or a letter. Of 4,000 such drawn leaves, 270 did, and 6 of those had a line more or less.
- A backdrop that doesn't fit it is read as part of the leaf, such as a small wedge in one corner, or one that fades in like a shadow. So is a ruler or a label that lies on the backdrop. A leaf that sits in the scan's very corner is missed if it's under a quarter of the scan both ways.

## How it works
Each core takes a stretch of the scan's strips, and reads, marks and traces one strip at a time (`cleaning`).
1. `sieve` builds summed-area tables of cells of 8 by 8 pixels. They put bounds on each window's mean and variance, which settles most pixels as paper or strong ink.
2. For the rest, `summed_area` builds the difference between two rows of the full tables, with a pass over columns and another over the row. `marks` takes each window's mean and variance from that, and marks strong and faint ink by Sauvola's rule. The two percentages are its k, so they ask for less where the contrast is high. The rule is applied in single precision, and again in double wherever rounding could matter.
3. `strokes` floods the ink in each strip, joins the pieces across the seams, and keeps those that have a strong pixel. Nothing is dropped for its size.
4. `tilt` and `lines` level the writing, and cut it at the gaps between lines, while the page is being saved.
5. If `backdrop` finds one, `leaf` gives the leaf a page of its own, to get the lines. Only its `rim` has to be marked again.

## Speed and memory
These are for drawn manuscripts of 30,000 by 33,000 pixels, in files that the system has cached, on four cores with AVX-512. They include syncing the page to the disk.

| Scan | Bare | On a backdrop |
|-|-|-|
| 8-bit gray | 0.4 s, 85 MB | 0.6 s, 145 MB |
| 8-bit color | 0.6 s, 95 MB | 0.7 s, 115 MB |
| 16-bit color | 0.9 s, 90 MB | 1.0 s, 160 MB |

- Time and memory both grow with the amount of ink and grain.
- A window of 401 takes about as long, and 40 MB more. With only AVX2, it all takes about a fifth longer.
- A file's pixels are never all in memory, unless the scan is under 256 pixels wide. A pipe's are, at a byte each, so the gray scans then take 1.1 to 1.3 seconds and 1.1 GB.
- The slowest scan tried is nearly all backdrop, with light specks everywhere. It takes about 5 seconds for each billion pixels.

## What's proved, and what's tested
Proved:
- Given which pieces of ink touch across the seams and which are strong, exactly those that connect to a strong one are chosen to be kept, including every strong one.
- Given the runs of ink on each side of a seam in order, exactly the pairs that touch are found.
- Enough low bits are dropped from a window's squares for their total to fit in 31 bits.
- No page is saved unless the step that reads and cleans the scan succeeded.

Only tested:
- Following strokes within a strip, numbering the pieces and erasing those that aren't kept. The whole step is compared with a plain flood fill, on random pages and on every page of 3 by 3 pixels. A script follows one winding hairline through a billion pixels.
- The tables and the marks, against sums taken pixel by pixel in exact arithmetic. The sieve's bounds and the margins for rounding were worked out by hand.
- That the fast code gives the same marks, backdrop, leaf and lines as the plain versions in src/plain, on random scans.
- That every thread count gives the same output, with counts from 1 to 16. The count changes which core gets a strip, and never the strips themselves.
- That a file and a pipe give the same output, in every format.
- That damaged scans are refused, that the scan isn't overwritten, and that a crash leaves the old page or the new one.
- How clean the page is, and where its lines are. Both were tried on drawn manuscripts, and not on real scans. On a heavily speckled page, boxes take in the specks near them, and now and then there is one line too many.
- Finding the backdrop, and that it changes no line. Drawn leaves on random backdrops are compared with the bare leaf if they're level, and with what was written if they're askew, ragged or blurred. Dim and shadowed pages have to keep their lines. No real photograph was tried.

The indexes and sums that the compiler can't prove safe are checked at run time.
