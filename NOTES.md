# Notes

## Open questions
None.

## Rules that must always hold
README.md says what counts as a backdrop, a gutter, a tilt, a strike, ruling or a picture. Rules 9 to 13 hold within the limits that it gives for those.

**The page**
1. Faint ink is kept exactly when it connects to strong ink, by sides or corners, however many strips it crosses.
2. A strong mark is never discarded, however small it is.
3. Every thread count gives the same pixels, and the same lines.
4. A pixel is judged only against the paper around it, so a stain or a shadow elsewhere can't change its mark.
5. The saved page is of the whole scan, and nothing that's done to find the lines changes it. That goes for a backdrop, `--leaf` and `--columns`.
6. With `--shrink`, a square that's all paper is white, and one with any ink is black. So rules 1 and 2 hold on the small page too.

**The files**

7. A damaged scan is refused, and never turned into part of a page.
8. No file that holds anything but an earlier page is ever replaced, so the scan never is. A page is saved whole or not at all.

**The lines**

9. Neither ruling nor what the leaf lies on makes a line, or joins, splits or hides one. A backdrop is no part of any line's writing, but writing that runs off a tightly cropped scan is still writing.
10. Level lines with blank rows between them never share a box, wherever they stand across the page, and even if there's a rule between them or a picture beside them.
11. A line that's struck through once is one line.
12. With `--columns`, each part of the leaf is read in exactly one block, so dividing it never drops a line between blocks or prints one twice. Only the rules, folds and specks in a gutter are left out, and never writing.
13. A page with no gutter has the same boxes with `--columns` as without it, in any script or weight.
14. `ltr` and `rtl` give the same boxes, grouped in the same way. Only the order of the blocks, and so their numbers, can differ.
15. With `--leaf`, the lines are exactly those of a scan that's cut to that rectangle, so nothing outside it changes a line.
16. Shrinking changes only the boxes' units. The same lines are printed, in the same order and blocks. Each box is the smallest that covers its full-size one, so none is empty or reaches outside the saved page.

## Other rules
**The page**
- A window stops at the page's edge, and uses only the pixels that are there.
- A pixel that's exactly at a threshold doesn't pass it.
- A solid dark area that's wider than the window counts as stained paper, so only its rim is kept.
- A dark speck is a strong mark. So it stays, along with any faint writing that touches it.
- Color and deeper samples are turned into 256 gray levels first.

**The files and the command line**
- A file with a second picture, or anything but white space after the first, is refused.
- If a read of the scan fails, or its file changes while it's read, the old page stays. A change that keeps both the file's size and its time of change isn't noticed.
- The white space after an earlier page's `P4` is a space, a tab, a line feed, a carriage return or a form feed. A page's file that can't be read to find out is left alone, and the command exits with 3.
- The numbers in `--leaf` are digits alone, with no sign or spaces. If the scan is damaged and the rectangle is outside it too, the damage is what's reported.

**The lines**
- The lines of a block share one tilt. The saved page isn't straightened, so tilted lines' boxes can overlap.
- A line has to cross two strokes that are near each other, and together at least half as wide as they're tall. Its small letters have to be at least 4 pixels tall, and a third as tall as is usual in its block, counting by strokes. Other marks stay on the page, but aren't a line of their own.
- A picture, a seal or a patch of grain doesn't count toward the usual height, if it's much denser than letters are.
- Dots and accents are in the box of the nearer line.
- A blank leaf on a backdrop prints only the row of field names.
- On a leaf that lies askew, a line's box can overlap the backdrop, since boxes are upright.
- If the letters on a gutter's two sides differ in height, its width is judged by the smaller.
- The lines on a gutter's two sides needn't be beside each other. One column can end above where the other begins.
- A short line that's centered in a gutter, such as a page number, has to be at least twice as wide as the letters are tall to be a block of its own. Otherwise it joins a column.
