# Notes

## Open questions
- **Which file formats?** SPEC.md names none. The command reads binary PGM and PPM and writes PBM, which any imaging tool converts. Should it read TIFF or JPEG 2000 itself?
- **Do pixels that meet at a corner connect?** Here they do, or a slanting hairline would fall apart.
- **Is a line on a page of two columns one line or two?** Here it's one, which spans both.

## Rules that must always hold
1. Faint ink is kept exactly when it connects to strong ink, however many strips it crosses.
2. A strong mark is never discarded, however small it is.
3. Every thread count gives the same pixels, and the same lines.
4. A pixel is judged only against the paper around it, so a stain or a shadow elsewhere can't change its mark.
5. A damaged scan is refused, and never turned into part of a page.
6. The scan is never overwritten, and a page is saved whole or not at all.
