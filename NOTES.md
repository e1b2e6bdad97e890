# Notes

## Open questions
- **Which file formats?** SPEC.md names none. The command reads binary PGM and PPM and writes PBM, which any imaging tool converts. Should it read TIFF or JPEG 2000 itself?
- **Do pixels that meet at a corner connect?** Here they do, or a slanting hairline would fall apart.
- **Is a line on a page of two columns one line or two?** Here it's one, which spans both.
- **Is a dark stroke that touches the backdrop writing, or a nick in the leaf's edge?** If they're the same shade, the scan can't say. Here it's backdrop, unless it's thin and the edge is straight and level. README.md has the rule. So rule 7 can fail for a leaf that's cropped through writing of the backdrop's own shade.
- **Will scans have a ruler, a color chart or a gray backdrop?** Here those are read as part of the leaf. With a ruler beside the writing, or a backdrop of gray 70 or 100, not one box of 14 was right. The alternatives are to take only the largest light shape for the leaf, which would drop a loose fragment, or an option that says where the leaf is.
- **Should pictures and borders be told from writing?** Here they can get boxes, and a struck line gets two. README.md lists the cases. Telling them apart would take a layout by regions, and not by rows.
- **Should a scan be refused if only its status changes while it's read?** Here it isn't, so a rewrite that puts back the size and the time goes unnoticed. Comparing the status time would catch that, but would also refuse a scan that's only renamed or linked meanwhile.
- **Do the summed-area tables have to be built in full?** Here they're whole only for cells of 8 by 8 pixels. For single pixels, just the entries that a doubtful pixel needs are worked out. The marks are the same.

## Rules that must always hold
1. Faint ink is kept exactly when it connects to strong ink, however many strips it crosses.
2. A strong mark is never discarded, however small it is.
3. Every thread count gives the same pixels, and the same lines.
4. A pixel is judged only against the paper around it, so a stain or a shadow elsewhere can't change its mark.
5. A damaged scan is refused, and never turned into part of a page.
6. The scan is never overwritten, and a page is saved whole or not at all.
7. What the leaf lies on makes no line, and is no part of any line's writing. It doesn't join, split or hide lines.
8. Looking for a backdrop never changes the saved page, or the lines of a scan that has none. Writing that runs off a tightly cropped scan is still writing.

## Other rules
- A window stops at the page's edge, and uses only the pixels that are there.
- A pixel that's exactly at a threshold doesn't pass it.
- A solid dark area that's wider than the window counts as stained paper, so only its rim is kept.
- A dark speck is a strong mark. So it stays, along with any faint writing that touches it.
- Color and deeper samples are turned into 256 gray levels first.
- A file with a second picture, or anything but white space after the first, is refused.
- Parts of a scan's file are read twice, and all reading ends before the page is saved. If a read fails, or the file's size or time of change differs afterward, the command exits with 2 and leaves the old page. A change that keeps both isn't noticed.
- An existing page file is replaced, unless it holds a PGM or PPM scan, or can't be read to find out. A scan in another format isn't recognized.
- Lines run across the page, and share one tilt of up to about five degrees. The saved page isn't straightened, so tilted lines' boxes can overlap.
- A line has to cross two strokes that are near each other, and together at least half as wide as they're tall. Its small letters have to be at least 4 pixels tall, and a third as tall as is usual on that page, counting by strokes. Other marks stay on the page, but aren't a line of their own.
- A picture, a seal or a patch of grain doesn't count toward the usual height, if it's much denser than letters are.
- Ruling is no line by itself.
- Dots and accents are in the box of the nearer line.
- A blank leaf on a backdrop prints only the heading.
- On a leaf that lies askew, a line's box can overlap the backdrop, since boxes are upright.
