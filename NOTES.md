# Notes

## Open questions about the spec
- **What does the office's file look like?** The spec doesn't say. It's a CSV file with a row for each word, as README.md describes.
- **Should running heads that alternate be skipped?** A book may have the author on even pages and the title on odd ones. Neither is on *most* pages, so both are read. Reading a line too many does less harm than skipping one.
- **Does "one key" include the detours?** The spec has the student travel through sidebars and footnotes with one key, and also has those only offered. So there's a key for each: Space offers them, and Tab takes them.

## Rules that must always hold
1. Every word of my reading is in exactly one block. None is lost, and none is there twice.
2. I can get to every word, and see all of its letters at any magnification.
3. Reading on takes me down one column and then to the next, and passes over none of the main text.
4. Text that's repeated in the same margin on most pages doesn't interrupt me.
5. When I come back from a detour, I'm on the word that I left.
6. When I change the magnification, I'm still on the same word.
