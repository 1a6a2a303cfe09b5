# Notes

## Open questions about the spec
Should a list always have the same blocks, whichever marks it has? Today, if its items have extra space between them and a wide mark such as "(iii)" is within a space of its item, they may be a block each where "1." makes them one. The words are in order either way.

## Rules that must always hold
1. Every word of my reading is in exactly one block. None is lost, and none is there twice. A joined word is in the block of its first piece.
2. I can get to every word, and see all of its letters at any magnification.
3. Reading on passes over none of the main text. It takes me down one column to its end, past any pictures that fit the rule in README.md, and then to the next. In a column of ordinary text, justified or not, I get the words in the order in which they're printed, and two columns aren't read across their gutter. But where a page fits the rule for a table, that rule wins. README.md and the lines below have the other limits.
4. Text that's repeated in the same margin on most pages, or on most of the even or the odd ones, doesn't interrupt me, even if its number counts on. A repeated footnote is offered as any other is.
5. When I come back from a detour, change the magnification, press u or reopen a reading, I'm on the very word that I left. Finds, g, u and reopening may enter or leave a detour. If a find took me into it, I come back to the word that offers it.
6. Reading on shows me all of a table that fits the rule in README.md, with each row in order.
7. Pressing f takes me to every match once, before any comes round again.
8. Typing, cancelling or finding nothing never moves me.
9. A word that fits the rule for hyphenated words in README.md is always shown whole, and any other is shown as it's printed.
10. A footnote that runs on, by the rule for a rest in README.md, is offered whole, and doesn't interrupt the main text.
11. Another excerpt's type never makes me pass over main text. README.md has the limit, for a page whose body's size is in doubt.

## Other rules
### The file
- A file with no words, or with a bad row, is refused with exit code 1. A row with blank text isn't a word, but the file is still refused if that row's numbers are bad.
- Pages are read in the order of their numbers. Those say which pages are even or odd, and only pages that have words count toward "most pages".

### Layout
- Text runs from left to right.
- A page that's tilted by up to three degrees is read, and drawn on the map, as if it were straight. It needs three lines to show the tilt.
- A gutter has to be wider than 0.8 times the size of the type.
- A line may stick out into a gutter, short of the next column, if three pairs of lines of about one width show that gutter. What's level with it in the next column has to begin at that column's edge. A line that's printed over the next column is read as text that crosses the gutter.
- A stretched line ends at its column's right edge, and may be indented by four times the size of the type. One unbroken line shows how wide a column is, and so do three stretched ones.
- Rows that have their gaps in the same places aren't stretched lines, unless each is evenly spaced and fills the column. Even then they aren't if three line up, or if two are the same and have white space above and below. So stretched lines that line up like that by chance may be taken for a table.
- A gutter is known by the lines that line up along it. A clear one may be missed only if a column beside it has at most three lines, and their spaces are stretched to more than 0.8 times the size of the type. Beside more lines, it's read across only where both columns' gaps line up by chance and fit the rule for a table.
- A block ends at a gap that's wider than the page's usual one between lines, or where the size of the type changes. An indent alone doesn't end one. A block that runs across columns also ends where they begin, if three pairs of lines of about one width show their gutter. With no extra space there, the line next to the columns may be read with them. Beside a narrower column, they all become one block.
- A band of white space that's three times the size of the type, and doesn't fit the rule for pictures, is a fresh start. But it's taken for a picture if only one column has text right above or below it, unless all that's right below it is headings.
- A heading in the first column doesn't start afresh if just one other column has gone on first, with a caption or a paragraph that ends above that heading.
- For pictures, "nearly a column wide" is three quarters of the column's widest block, and a column is wider than eight times the size of the type. The three lines are counted from where the columns last started afresh. A paragraph in just one column is enough below the band, since the others may have ended.
- A title may be centered on the page's main text, or on all of it with its sidebars and skipped text. An empty or very ragged last column moves that middle, so a short title above it may be read as a heading.
- For a title, the columns have begun once there are three lines that are nearly a column wide and not in smaller type. Before that, a heading is still in its column if it's flush with text below it and with text above, which may be indented.
- A drop cap is a word by itself, as in "R ivers", so finding "rivers" misses it. One that's about 1.7 to 2 times the size of the type shuffles the words of the two lines beside it.
- A list's mark has to end within three times the size of the type of its item, taking it to be as wide as "1." or as the marks near it. Any further, and the list is a table or is read by columns. A mark is a number below 1,000, one letter, or a roman numeral up to c.
- A mark in round brackets is an equation's number if it's at the right of a column, whose lines end before the next text.
- An equation's number may be read after the next paragraph, if that's too narrow to reach under it.

### Headers and footers
- Single lines at the very top or foot of a page, and 1.5 times the size of the type from the other text, are a header or a footer. They're read before or after the columns, even if they belong to them, as captions may.
- A footer may take several rows, if they're all in the bottom margin. Then it may be read with the column above it, unless it's three times the size of the type from the main text. Even there, one that has a block of several lines may be read as captions.
- A footer in the body's type changes nothing about its page's footnotes. But a block of several lines in that type isn't a footer, so the notes above it are main text, and a word may be joined to it.
- It's a limit that a footer in small type, such as "vii" or a web address, may be read at a footnote's end. That happens if it's right below the footnote, or fits the rule for a rest. It has no say in whether the footnote above it is finished.
- A footnote's broken word isn't joined to its own page's footer, unless that's taken for a rest, and ends a sentence or takes several lines.
- A word may be joined to a header of the next page that isn't skipped, since that looks like a paragraph's last line.

### Hyphenated words
- A letter may have accents after it, and ʼ isn't one. A raised letter, such as ª, isn't a small letter.
- "Just" means the whole word, so "col-" and "or," are joined, and so are "pre-" and "and/or".
- A printed line ends where its block's line does. So a table that doesn't fit the rule for one is joined like other text. A caption that fits that rule along with its table isn't joined.
- A joined word is on the page of its first piece. So n and g go to the word after it, and a page whose main text is only a later piece counts as having none. The map shades where each piece is printed.
- A detour that would be offered at a later piece is offered at the joined word. If that's on the page before, Enter takes it from either page.

### Tables
- Two sizes of type are one if they differ by less than 7%. A head in another size isn't part of its table, and each of its cells is read as a block.
- A paragraph that shows a column's edges is in the main text, and has at least two lines that aren't in small type, or three in slightly larger type. If a page has none, any line that's wider than eight times its type will do.
- With no paragraph to show the column, a speaker's name has to be in the size of the speech, and begin within 16 times that size of it.
- A table may end three times the size of the type past the right edge of ragged paragraphs, if its last strip begins within a gutter's width of that edge.
- A paragraph's first and last lines stay with it, though they may fit the rule for a table beside them. A list that's above or below a table isn't part of it.
- An indented paragraph may fit the rule by chance, as when a hanging word and a stretched space begin the next. Then its broken words aren't joined.
- A sidebar that has an abstract across it and its column is outside its column's edges, if the column has at least as many lines clear of the sidebar as the abstract has.
- A table across the columns needs a line whose ends are level. Short lines in two columns are such a table if they fit all of the rule in README.md, are level to within a quarter of the size of the type, and aren't lists or footnotes.
- A long table may have the same head at the top of most pages. Rule 4 outranks rule 6, so a first or last line that's all repeated is skipped, and m shows it. A repeated label is read with the rest of its row.
- A caption that fits the rule along with its table is a block of its own, unless it's in one strip and no further from the table than the rows are from each other.
- Columns start afresh below a table that runs across them. A caption that doesn't fit the rule along with such a table is read with the column above it.

### Margins
- A margin is the outer 15% of a page's text on any side, or four times the size of the type if that's more, and is clear of the rest of the text.
- A head that alternates is also skipped where it stands in the same place on the other pages.
- The repeats have to be about as far down the page, or as far across it in a side margin. Where they are along the margin doesn't matter, and their case is ignored.
- Only one number in a block can be the page's own. So a head such as "12 Rivers 13" is read, if both of its numbers change and it's one block.
- A page's neighbors are the nearest pages that have words. Where the file's own numbers jump between them, a number that jumps by as much counts on too.
- A roman numeral has to be in its usual form, such as "iv" and not "iiii", and may have punctuation around it.
- A roman numeral by itself in larger type is read as a heading, as over a poem, even if it's the page's number. A bare arabic number may be the page's in any type.
- Eight or more numbers that count the lines down the left of a page of running text are one block. It's skipped if it's repeated, and otherwise it's a sidebar. Numbers on every fifth line are read with their lines.
- A repeated side heading, such as "Example", is skipped, at any height.
- If all of a reading's text is repeated, each page's longest block is read.

### Detours
- A footnote is at the foot of a column, begins with a number or one of * † ‡ §, and has small type or a raised mark. Small type with no mark is main text, unless it's the rest of a footnote, follows one or is in the same block as one.
- A number that runs into one or two small letters, as in "3rd", isn't a footnote's mark unless it's raised.
- Notes are main text if they're marked "(1)" or with TeX's ∗ (U+2217). So are notes whose text is over three times its size from their numbers, and then the numbers may all be read first.
- A footnote is cut short at a line that begins with a sign or the next number, such as "§ 1983" or "2 vols.", and the remainder is offered as another note.
- Notes that share a line, with only a space between them, are one note. So are notes 1 and 3 in one block, if an excerpt leaves out 2.
- A footnote is offered at the first word that refers to it, or else at the end of its page. A unit such as km², a citation such as "[1]" and a formula's lowered 2 all look like references. A mark before a dash, as in "flood.¹—and", isn't seen.
- It takes a paragraph of two lines to show that a column with no footnote comes between a footnote and small type. A rest that's in a block of notes is still read with the last footnote, on its page or the one before, if a word is broken between them.
- A line in a footnote's rest begins a new note only if a word refers to its mark, or it has the next number.
- A repeated footnote needs a letter after its mark, so "1 / 30" is skipped. Its reference may be anywhere but in skipped text. Of two with the same mark, the higher is the footnote. A running foot such as "2 Rivers" is taken for one on a page that has km² and no note 2.
- A sidebar is text beside a column, in less than three quarters of a column's width. It has at least three lines, or three words of small type. It's offered at the end of the block beside its top.
- The room beside a column goes by the usual page in that size of type. So a sidebar may be read as main text if most such pages are from a wider excerpt.
- A column may be taken for a sidebar on a page that's mostly wider text, if a paragraph just above or below it runs across the other columns.
- Text that lies across a gutter, with the columns going on down both sides of it, is a sidebar too, however wide or short it is.
- Enter takes the detour that's offered on the screen, or else the nearest on the page.
- Where several detours are offered at one word, Tab takes those that I haven't been on since I came to that word. If a find took me into one, those before it are behind me. Coming to the word by a find, g, u or reopening starts them afresh.
- The detours of a page with no main text are offered with those of the page before, or of the first page that has some.
- On a detour, the keys other than finds, g and u move within it, and a step off either end returns to the main text.

### Typing
- Pasted text is typed too. A key that isn't a character, such as an arrow or Tab, does nothing. Ctrl-C quits, even at "No match".
- What I type is at my magnification. "No match" and "No such page" are made smaller if that's needed to show all of them.
- A page's number is digits, and may have spaces around it.
- /, g, f, F and u do nothing in the help.

### Finding and coming back
- æ and œ are ligatures, ß is ss, and the stroke of ø, ł, đ or ħ is an accent. ʼ is an apostrophe. A raised or lowered digit isn't one of 0 to 9, so "CO2" doesn't find "CO₂". But a footnote's 1 that's a word of its own has to be typed, to find a phrase around it.
- A dash isn't a hyphen, but a soft hyphen is. Joining two words takes out only that hyphen, so "well - known" isn't "wellknown". A soft hyphen inside a word is drawn, as in "wan-der", and "wander" doesn't find it.
- f and F go from my word, even if I've moved since the last match. In a footnote or a sidebar, my word is after the one that offers it, wherever I took it from. In skipped text, they go from my place in the main text.
- The match's number stays in the status line until the next command.
- A jump moved me if it changed my word, my place within a long word, or my way back from a detour. u restores those, and not the magnification.

### Reopening
- Each reading has its own magnification and choice about the map.
- A signal such as SIGTERM saves too. If a reading is open twice, the last run to quit is the one that's kept.
- An earlier version's save opens on my word, even if that has since moved into a detour or out of one. If my way back has gone, it's the word that offers the detour. If my word is now a later piece of a joined word, I'm at the start of that.
- A save is kept until I remove it.

### The screen
- Each block starts a new screen. A word that's wider than the window is cut with hyphens.
- The window limits the magnification. One that shrinks lowers it only until it grows again.
- A change of magnification in the help lasts only until it's closed.
- A ► or a ∎ in the reading itself looks just like the sign for a detour or for the end.
- The map needs a window of 60 columns by 16 rows, and the text needs 19 by 7.
- The font has Latin letters with their common accents, and only some Greek letters and symbols. Anything else is drawn as a box, such as a raised letter or a second accent above one.
