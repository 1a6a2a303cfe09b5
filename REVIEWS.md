# Reviews

## 2027-01-07, at dbe3be8
I ran the built program on a terminal, and read each word from its status line. These were right:
- The ticket's cases, and words broken in a sidebar, across columns and across pages.
- 79 of 80 readings that troff set and hyphenated in Times, in one to three columns, justified or ragged. The other is under "For the owner to decide".
- 1,200 random readings, with overlapping and odd words, and 300 random keys each. None panicked.
- Reopening in a footnote, through a link, after a hangup and with a save cut short. Resizing from 1 by 1 to 400 by 150. Files that are cut short, or have a byte order mark or escape codes.
- A million words opened in 1.8 s, and a find took 0.1 s. 50,000 tiny pages opened in 7 s. In one block of 100,000 words, a key took 0.4 s.

### Bugs, worst first
The inputs are set as in the ticket. Each line begins at left 72, each character is 5 wide, and each space is 3. A slash ends a line, and lines are 12 apart. Text begins at top 100 in height 10, and footnotes at top 220 in height 8. *The paragraph* is "Rivers wander, and the driver of / that change is the bend.¹ Sand is / left on each bank by the flood."

**1. The rest of a footnote is joined to a word of the main text, and makes a word that isn't in the reading.**
- Input: page 1 has the paragraph, and the footnote "1 See the river at-". Page 2 has "Deltas grow where the water is slow / and the load² is more than it can / carry to the sea, so it is all de-", and in height 8, "las of Europe." at top 220 and "2 Another note here." at top 236. Page 3 has "posited at the mouth of the / river in the spring."
- Right: "all deposited at the mouth", and "1 See the river atlas of Europe." NOTES.md takes the rest to be the same footnote, so rule 12 applies. README.md excepts only a rest "that has no other note with it", and this has one.
- Seen: the main text reads "all **delas** of Europe. **posited** at the mouth", and the footnote ends at "at-". It's right if note 2 is at top 232, so a little space between notes is enough. A rest in the next column is left in the main text too.

**2. Words aren't joined in a list that's marked (1), (2), (3).**
- Input: the paragraph without its ¹, and from top 148, "(1) The sand that is pro- / vided by each bank. / (2) The silt that is de- / posited by the flood. / (3) The clay of the bed." The marks are at left 72, and the text of each line is at left 107.
- Right: "provided" and "deposited". They fit the rule, and README.md says that lists with marks aren't tables.
- Seen: "pro-", "vided", "de-" and "posited" are four words. It's the same with "—" for each mark. With (i), (ii), (iii) or I., II., III., "provided" is joined and "de-" and "posited" aren't. With 1., 2., 3. or (a), (b), (c), it's right.

**3. A word that's broken over a page is joined to the page's footer.**
- Input: page 1 has "Rivers wander, and the driver of / that change is the bend. Sand is pro-", and "https://doi.org/10.1000/xyz123" at top 700 in height 8, as an article's first page often has. Page 2 has "vided by each bank of the flood."
- Right: "provided", or at least the words as they're printed. The footer isn't repeated, so it counts as main text and meets the letter of the rule. But no owner would want this word, and NOTES.md itself calls such a line a footer.
- Seen: "Sand is **prohttps://doi.org/10.1000/xyz123** vided by". With the page number "vii" as the footer, it's "Sand is **provii** vided by".

**4. A footnote is cut short at a line that happens to begin like a mark.**
- Input: the paragraph, with the footnote "1 See the Act, 42 U.S.C. / § 1983, on this point."
- Right: one footnote. No word refers to a note §.
- Seen: the footnote at "bend.¹" ends at "U.S.C.". "§ 1983, on this point." is another footnote, offered at the end of the page.
- Likewise, with "flood.²" and "1 See Smith, Rivers, / 2 vols., on this point. / 2 A second note.", note 1 ends at "Rivers,", and "flood.²" offers "2 vols., on this point. 2 A second note."

### For the owner to decide
Each of these follows the rules as they're written, but could hurt a student.
- The rest of a footnote with no other note beside it is main text. README.md says that it isn't joined to its footnote, but it's also joined to the main text, and gives the same "delas" as in bug 1.
- A footer that isn't repeated, such as "© 2020 The Authors", comes between two pieces, so they stay pieces: "pro- © 2020 The Authors vided".
- A hyphen that belongs is lost with no sign. A web address broken at "river-" and "atlas" has "riveratlas". "ten- / to twelve-year" gives "tento", and "pre- / and, later," gives "preand,".
- A soft hyphen inside a word is drawn, as in "wan-der", and finding wander says "No match".
- An indented paragraph can fit the rule for a table by chance, and then its words aren't joined. In one of the 80 readings, the next paragraph began with a hanging "If" and a stretched space, and "doc- ument" and two more were left in pieces.
- A footnote is offered at an earlier citation "[1]", or at the lowered 2 of a formula, and so not at its real raised mark. A mark before a dash, as in "flood.¹—and", isn't seen.
- A note marked ∗ (U+2217, as TeX sets it) isn't a footnote, and is read as main text.
- In a file whose quotation marks aren't escaped, the rows from `"Sand` to `fine"` become one word, positions and all, with no warning. That's valid CSV.
- A row with blank text and height 0 has the whole file refused, though it isn't a word.

## 2027-01-07, at faf34af
The review above looked mostly at joined words. This one tried other kinds of page, and one reading inside another, again by running the built program on a terminal. These were right:
- Two-page spreads with heads and footnotes, double-spaced essays, short footnotes side by side, and a foot such as "Page 1 of 4".
- Positions in inches, in pixels and in shares of the page.
- Three kinds of code for Home and End, Esc followed at once by ], a paste outside a prompt, 20,000 words pasted into one, and a page number that's negative or has 23 digits.
- A folder for a file, no terminal, and a home folder that can't take a save. Each gives a plain message.

### Bugs, worst first
The inputs are set as above, with the same *paragraph*. The numbers go on from there too.

**5. If another page is in slightly larger type, a page's main text can become a footnote, and its real detours become main text.**
- Input: page 1 has the heading "Meanders" at top 70 in height 14, the paragraph with "1." before it and without its ¹, and from top 148, "Deltas grow where the water is / slow and the load is more than / it can carry out to the open sea." Page 2 is another excerpt, in height 11: "Lakes fill with mud in time, and / marsh plants take root in it until / no open water is left to be seen. / Glaciers carve a wider valley and / leave a wall of stones where they / stop and melt in the summer sun."
- Right: page 1 is all main text, as it is without page 2. By rule 3, reading on passes over none of it. Excerpts from two books will often differ by a point.
- Seen: Space goes from "Meanders" straight to "Lakes". Both paragraphs of page 1 are one footnote. On a full page, that took 678 of its 681 words out of the main text.
- The other way around, let page 1 be just the paragraph and the footnote "1 See the atlas." With that page 2, the footnote is read as main text and isn't offered. The same happens to a sidebar in height 8. Both are detours without the larger text.

**6. No footnote is found if footnotes are more than two thirds of the words.**
- Input: the paragraph, and a footnote that's "1" and then five lines of "See the river atlas of Europe and its maps."
- Right: a footnote at "bend.¹". It fits the rule in NOTES.md, and a law review or an annotated edition may have this much in its notes.
- Seen: it's read as main text, and nothing is offered. It's right with four lines. In two full pages with 474 words of text and 1,132 of notes, both pages' notes were read as main text.

**7. A page number such as "vii" turns its page's footnotes into main text.**
- Input: the paragraph, the footnote "1 See the atlas.", and "vii" at top 700 in height 10.
- Right: a footnote at "bend.¹", as there is when the number is "7". It fits the rule in NOTES.md.
- Seen: the main text reads "by the flood. 1 See the atlas. vii", and Enter says "This page has no footnote or sidebar." It's the same with "- 7 -", "Page 7" or "© 2020 The Authors". It also happens on the first page of a preface whose later pages have their numbers in a running head.

**8. A list's marks are parted from their items, on a page with no other paragraph.**
- Input: "Answer all three questions." is at top 76. The marks (1), (2) and (3) are at left 72 and tops 100, 136 and 172. Beside each, at left 108, are three lines: the paragraph without its ¹, and then bug 5's "Deltas grow…" and "Lakes fill…".
- Right: each mark and then its item, as they're printed (rule 3). That's how 1., 2. and 3. are read.
- Seen: "questions. **(1) (2) (3)** Rivers wander", and the three items run together, so the student can't tell which is question 2. With (i), (ii) and (iii), the page ends "to be seen. **(ii) (iii)**". With four items of two lines, the marks become a sidebar, "(1) (2) (3) (4)". The order is right if a paragraph above runs across the marks and the items, as in bug 2.

**9. A small drop cap shuffles two lines together.**
- Input: "R" is at left 72 and top 100, 14 wide and 20 high. "ivers wander, and the driver of / that change is the bend. Sand is" is beside it at left 88, and "left on each bank by the flood." is at left 72 and top 124.
- Right: the lines in the order in which they're printed (rule 3), as they are if the R is 21 or 28 high.
- Seen: "R ivers **that change wander, is and the the bend. driver Sand of is** left on each bank". Heights of 17 and 18 shuffle the lines too.

### For the owner to decide
- In a text with raised verse or paragraph numbers, paragraphs at the foot of a page that begin "² Deltas" and "³ Lakes" are footnotes, though they're in the body's type and no word refers to them. So Space passes over them. A quotation in smaller type that begins "40 per cent" is one too.
- The rest of a footnote in the next column comes before its start. With "1 See the river atlas" under one column and "of Europe. / 2 See the map." under the next, Tab gives "of Europe." at the page's first word, and note 1 later, ending at "atlas".
- Footnotes marked "(1)" are main text. So are notes in height 8 whose text is set 36 in from their numbers, and they read "1 2 See the atlas. See the map."
- Notes that share a line with only a space between them are one note, and so are notes 1 and 3 when an excerpt leaves out 2. Tab doesn't stop at the second one's reference.
- A page of contents is read as all of its titles and then "1 17 42 68", since it's a table with no paragraph on its page.
- A drop cap is a word by itself, as in "R ivers", and finding rivers says "No match". So does finding CO2 in "CO₂", or a phrase that has a footnote's raised 1 in it as a word of its own.
- NOTES.md says that the font has the Greek letters and symbols that are common in formulas. But ∑, √, ∞, ∫, ∂, ∈, η, ν, κ and ψ are all the same box, as are ¾, þ, ð and đ.
- On a terminal whose Backspace sends Ctrl-H, Backspace does nothing, so a slip at a prompt can't be mended.
- A file that has each word twice in the same place, as from a page with two layers of text, reads "Rivers Rivers wander, wander,".
