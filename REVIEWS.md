# Reviews

## 2027-01-07, at dbe3be8
I ran the built program on a terminal, and read each word from its status line. These were right:
- The ticket's cases, and words broken in a sidebar, across columns and across pages.
- 79 of 80 readings that troff set and hyphenated in Times, in one to three columns, justified or ragged. The other is under "For the owner to decide".
- 1,200 random readings, with overlapping and odd words, and 300 random keys each. None panicked.
- Reopening in a footnote, through a link, after a hangup and with a save cut short. Resizing from 1 by 1 to 400 by 150. Files that are cut short, or have a byte order mark or escape codes.
- A million words opened in 1.8 s, and a find took 0.1 s. 50,000 tiny pages opened in 7 s. In one block of 100,000 words, a key took 0.4 s.

### Bugs, worst first
The inputs are set as in the ticket. Each line begins at left 72, each character is 5 wide, and each space is 3. A slash ends a line, and lines are 12 apart. Text begins at top 100 in height 10, and footnotes at top 220 in height 8. *The paragraph* is "Rivers wander, and the driver of / that change is the bend.¹ Sand is / left on each bank by the flood."

**1. The rest of a footnote is joined to a word of the main text, and makes a word that isn't in the reading.**
- Input: page 1 has the paragraph, and the footnote "1 See the river at-". Page 2 has "Deltas grow where the water is slow / and the load² is more than it can / carry to the sea, so it is all de-", and in height 8, "las of Europe." at top 220 and "2 Another note here." at top 236. Page 3 has "posited at the mouth of the / river in the spring."
- Right: "all deposited at the mouth", and "1 See the river atlas of Europe." NOTES.md takes the rest to be the same footnote, so rule 12 applies. README.md excepts only a rest "that has no other note with it", and this has one.
- Seen: the main text reads "all **delas** of Europe. **posited** at the mouth", and the footnote ends at "at-". It's right if note 2 is at top 232, so a little space between notes is enough. A rest in the next column is left in the main text too.

**2. Words aren't joined in a list that's marked (1), (2), (3).**
- Input: the paragraph without its ¹, and from top 148, "(1) The sand that is pro- / vided by each bank. / (2) The silt that is de- / posited by the flood. / (3) The clay of the bed." The marks are at left 72, and the text of each line is at left 107.
- Right: "provided" and "deposited". They fit the rule, and README.md says that lists with marks aren't tables.
- Seen: "pro-", "vided", "de-" and "posited" are four words. It's the same with "—" for each mark. With (i), (ii), (iii) or I., II., III., "provided" is joined and "de-" and "posited" aren't. With 1., 2., 3. or (a), (b), (c), it's right.

**3. A word that's broken over a page is joined to the page's footer.**
- Input: page 1 has "Rivers wander, and the driver of / that change is the bend. Sand is pro-", and "https://doi.org/10.1000/xyz123" at top 700 in height 8, as an article's first page often has. Page 2 has "vided by each bank of the flood."
- Right: "provided", or at least the words as they're printed. The footer isn't repeated, so it counts as main text and meets the letter of the rule. But no owner would want this word, and NOTES.md itself calls such a line a footer.
- Seen: "Sand is **prohttps://doi.org/10.1000/xyz123** vided by". With the page number "vii" as the footer, it's "Sand is **provii** vided by".

**4. A footnote is cut short at a line that happens to begin like a mark.**
- Input: the paragraph, with the footnote "1 See the Act, 42 U.S.C. / § 1983, on this point."
- Right: one footnote. No word refers to a note §.
- Seen: the footnote at "bend.¹" ends at "U.S.C.". "§ 1983, on this point." is another footnote, offered at the end of the page.
- Likewise, with "flood.²" and "1 See Smith, Rivers, / 2 vols., on this point. / 2 A second note.", note 1 ends at "Rivers,", and "flood.²" offers "2 vols., on this point. 2 A second note."

### For the owner to decide
Each of these follows the rules as they're written, but could hurt a student.
- The rest of a footnote with no other note beside it is main text. README.md says that it isn't joined to its footnote, but it's also joined to the main text, and gives the same "delas" as in bug 1.
- A footer that isn't repeated, such as "© 2020 The Authors", comes between two pieces, so they stay pieces: "pro- © 2020 The Authors vided".
- A hyphen that belongs is lost with no sign. A web address broken at "river-" and "atlas" has "riveratlas". "ten- / to twelve-year" gives "tento", and "pre- / and, later," gives "preand,".
- A soft hyphen inside a word is drawn, as in "wan-der", and finding wander says "No match".
- An indented paragraph can fit the rule for a table by chance, and then its words aren't joined. In one of the 80 readings, the next paragraph began with a hanging "If" and a stretched space, and "doc- ument" and two more were left in pieces.
- A footnote is offered at an earlier citation "[1]", or at the lowered 2 of a formula, and so not at its real raised mark. A mark before a dash, as in "flood.¹—and", isn't seen.
- A note marked ∗ (U+2217, as TeX sets it) isn't a footnote, and is read as main text.
- In a file whose quotation marks aren't escaped, the rows from `"Sand` to `fine"` become one word, positions and all, with no warning. That's valid CSV.
- A row with blank text and height 0 has the whole file refused, though it isn't a word.
