# Notes

## Open questions
None.

## Rules that must always hold
1. Faint ink is kept exactly when it connects to strong ink, by sides or corners, however many strips it crosses.
2. A strong mark is never discarded, however small it is.
3. Every thread count gives the same pixels, and the same lines.
4. A pixel is judged only against the paper around it, so a stain or a shadow elsewhere can't change its mark.
5. A damaged scan is refused, and never turned into part of a page.
6. No file that holds anything but an earlier page is ever replaced, so the scan never is. A page is saved whole or not at all.
7. What the leaf lies on makes no line, and is no part of any line's writing. It doesn't join, split or hide lines. That's within README.md's rule for a backdrop, and its limit.
8. Looking for a backdrop never changes the saved page, or the lines of a scan that has none. Writing that runs off a tightly cropped scan is still writing.
9. With `--leaf`, the lines are exactly those of a scan that's cut to that rectangle. Nothing outside it changes a line, and giving it never changes the saved page.
10. A line that's struck through once is one line, and two lines with a rule between them are two. Looking for struck lines changes no box on a page that has none. README.md has the rule that tells them apart, and its limit.
11. With `--columns`, each part of the leaf is read in exactly one block, so dividing it never drops a line between blocks or prints one twice. Only the rules, folds and specks in a gutter are left out, and never writing. A page with no gutter has the same boxes as without the option, in any script or weight.
12. `ltr` and `rtl` give the same boxes, grouped in the same way. Only the order of the blocks, and so their numbers, can differ.
13. `--columns` never changes the saved page.
14. With `--shrink`, a square that's all paper is white, and one with any ink is black. So rules 1 and 2 hold on the small page too.
15. Shrinking changes only the boxes' units. The same lines are printed, in the same order and blocks. Each box is the smallest that covers its full-size one, so none is empty or reaches outside the saved page.
16. Without `--shrink`, or with `--shrink 1`, the page and the boxes are at full size, pixel for pixel.
17. Level lines with blank rows between them never share a box, wherever they stand across the page. README.md has the rule that tells a level page from a tilted one, and its limit.
18. Ruling makes no line and hides none. That's within README.md's rule for ruling, and its limit.
19. A picture beside level lines doesn't join them. That's within README.md's rule for a picture, and its limit.

## Other rules
- A window stops at the page's edge, and uses only the pixels that are there.
- A pixel that's exactly at a threshold doesn't pass it.
- A solid dark area that's wider than the window counts as stained paper, so only its rim is kept.
- A dark speck is a strong mark. So it stays, along with any faint writing that touches it.
- Color and deeper samples are turned into 256 gray levels first.
- A file with a second picture, or anything but white space after the first, is refused.
- Parts of a scan's file are read twice, and all reading ends before the page is saved. If a read fails, or the file's size or time of change differs afterward, the command exits with 2 and leaves the old page. A change that keeps both isn't noticed.
- The white space after an earlier page's `P4` is a space, a tab, a line feed, a carriage return or a form feed. A page's file that can't be read to find out is left alone, and the command exits with 3.
- The numbers in `--leaf` are digits alone, with no sign or spaces. If the scan is damaged and the rectangle is outside it too, the damage is what's reported.
- Without `--columns`, the whole page is one block, even if it has two columns. Lines run across their block, and share one tilt of up to about five degrees. The saved page isn't straightened, so tilted lines' boxes can overlap.
- A line has to cross two strokes that are near each other, and together at least half as wide as they're tall. Its small letters have to be at least 4 pixels tall, and a third as tall as is usual in its block, counting by strokes. Other marks stay on the page, but aren't a line of their own.
- A picture, a seal or a patch of grain doesn't count toward the usual height, if it's much denser than letters are.
- Dots and accents are in the box of the nearer line.
- A blank leaf on a backdrop prints only the row of field names.
- On a leaf that lies askew, a line's box can overlap the backdrop, since boxes are upright.
- If the letters on a gutter's two sides differ in height, its width is judged by the smaller.
- The lines on a gutter's two sides needn't be beside each other. One column can end above where the other begins.
- A short line that's centered in a gutter, such as a page number, is a block of its own if it's at least twice as wide as the letters are tall and has no line beside it. Otherwise it joins a column.
