# Reviews

The four bugs below have been fixed, and the owner has settled the questions. README.md says what
holds today.

## 8 January 2027, at 06ff4ca

Here | is a tab, and a slash with spaces round it ends a row. All of it was seen in Chromium.

**What was tried.** 500 generated sheets went through the built page at 360 pixels, with 1 to 100
rows, up to nine digits, times with years, ties and shared names. Each was compared with a separate
model in exact fractions, before and after leaving out a point: both slopes and forecasts, the
range, the points that matter most, the table, the names and the button. No figure differed. Also
tried: about 80 odd pastes, pastes of 5,000 and 50,000 rows, scrolling and tabbing through 100 rows,
moving a dot and pasting again, and buttons and sliders in the other passages.

### Bugs

Both are about amounts with thousands, in a sheet whose cells are divided by commas.

1. **Amounts are cut in two, and a rising trend is shown as falling, with no warning.**
   - Input: `Jan 2026,$1,200 / Feb 2026,$1,350 / Mar 2026,$2,100`.
   - Right answer: a refusal. README.md says that a sheet is refused "if every row could be one
     number, like "1,200" or "Leeds, 1,200"". With tabs, these amounts rise by 450 per month.
   - What it did: plotted (1, 200), (1, 350) and (2, 100), with a slope of −175 and no forecast.
   - One missed space does the same: `Leeds, 1,200 / York,2,350 / Hull, 3,100` gets a slope of −50.0.
     So does `Leeds,1,050 / York,2,005`, with −45.0. A test accepts `Leeds,1,200 / York,2,350` as
     pairs on purpose, so either that test or README.md's rule has to give way.
2. **A refusal gives a false reason, and advice that leads to a wrong chart.**
   - Input: `Jan 2026, 1,200 / Feb 2026, 1,350 / Mar 2026, 2,100`, which follows the dialog's examples.
   - Right answer: 450 per month, or a refusal that says to take out the thousands' commas. A time
     and one number is a whole row, by README.md.
   - What it did: said "Each row seems to have one number, and needs two. If these are pairs, put a
     space after each comma." They are pairs, and doing so plots a slope of −175, with no warning.

### For the owner to decide

These follow README.md, or aren't ruled out by it, but could mislead a reader.

- **Should a forecast have as many decimals as its column?** `Jan 2026|100.1 / Feb 2026|100.2 /
  Mar 2026|100.3` rises by 0.100 per month, but its forecast reads "100", which is below every point.
  It's 100.4. Rates from 1.0851 to 1.0881 get a range "from 1.09 … to 1.09".
- **Should a doubtful time be asked about?** Each of these is plotted without a word.
  - `Dec-99|10 / Jan-00|12 / Feb-00|14 / Mar-00|16` takes 2099 as the latest year. The slope is
    −0.00334 per month and not 2.00, and the forecast is for Jan 2100.
  - The financial years `2009-10|10 / 2010-11|20 / 2011-12|30`, even under "Year", are read as
    October, November and December, and give 0.769 per month.
  - The weeks `Jan-05`, `Jan-12`, `Jan-19` and `Jan-26` are read as four Januaries, over 21 years.
- **Should quarter ends count as quarters?** `31/03/2026|5 / 30/06/2026|7 / 30/09/2026|9` forecasts
  9.67 for Oct 2026, where the next quarter's would be 11. Year ends are months too.
- **Should a first row of two different words be asked about?** `Leeds|n/a|closed / York|2|5 /
  Hull|9|3` loses Leeds, and titles the axes "n/a" and "closed".
- **Should the page say that a pasted dot has moved?** A press that slips by two pixels changed a
  slope from −5,971 to −5,885. Nothing marks the change, and only plotting again undoes it.
- **Should every row of the table read differently?** At 360 pixels, `September 21, 2026` and
  `September 28, 2026` both show as "September 2…". Two names that begin "Leeds Kirkgate Market" look
  the same even at 1280. A name pasted as "Leeds, point 3" also matches a shared Leeds in third place.
- **Should the button take out a latest month that several points share?** It's disabled, with a
  reason, so someone with two shops' sales by month can't test a month that's half over.
- **Should a quotation mark inside a cell be allowed?** `Screen (")|Price / 13|900 / 15|1200` is
  refused with "Line 1 can’t be read", and so is a name such as `12" pizza`.
- **Should semicolons bring a warning about European numbers?** You decided that "1.200" is 1.2, so
  `Jan 2026;1.200 / Feb 2026;950 / Mar 2026;1.300` is plotted as 1.2, 950 and 1.3.

## 8 January 2027, a second review, at 6bf049a

This looked where the review above didn't, and uses its notation. The code is the same, so its two
bugs are still open. All of it was seen in Chromium, with touch and high contrast emulated.

**What was tried.** 3,000 random presses, drags, keys and pastes went through all eight passages, at
360 and 1280 pixels, without waiting for animations. After each, passages 5, 6 and 8 were compared
with a separate model: the dots, lines, squares and forecast mark as drawn against the axes' labels,
and the readings and the table's slopes. Nothing differed. Also tried: every position of the scatter
and budget sliders, double clicks and taps, two fingers at once, changing the data during a drag,
getting a paste back after Anscombe's charts, dark mode, high contrast, Hebrew names, cells of
100,000 characters, and about 75 more odd pastes.

### Bugs

1. **One odd date in a comma sheet gets all its dates cut in two, and plotted by year alone.**
   - Input: `Dec 22, 2025, 10 / Dec 29, 2025, 12 / Jan. 5, 2026, 14`.
   - Right answer: a refusal. README.md says that without quotation marks "such rows are refused,
     and not read as names with years across". The sheet is refused if the period is taken out, or
     if tabs divide its cells. The figures rise by 0.286 per day.
   - What it did: plotted "Dec 22" and "Dec 29" both at 2025, and "Jan. 5" at 2026, with a slope of
     3.00 and no warning. The typo "Jna 5" does the same.
   - `Jan 5, 2026, 10 / Jan 12, 2026, 12 / Jan 19th, 2026, 14` gets "No slope can be fitted. Every
     point has the same horizontal position, 2026." With `Jan 19, 26, 14` as its last row, these
     rising figures get a slope of −0.00150.
2. **In high contrast, the row that's left out loses its name.** This is minor: no figure is wrong.
   - Input: turn on forced colors, as a Windows contrast theme does, and press December's row in
     passage 6. Or paste the ticket's case 1, and press "Leave out the latest month".
   - Right answer: the name, struck through, as in other colors. The ticket says that the row shows
     as pressed, and it's what the reader presses to put the point back.
   - What it did: showed an empty cell, with no name or button to be seen. December's was seen in
     the dark theme, and June's in the light one. The bars under "Change" don't show in either.

### For the owner to decide

These follow README.md, or aren't ruled out by it, but could mislead a reader.

- **Should a swipe on a phone change pasted figures?** One that starts on a dot drags it, and doesn't
  scroll. With 24 months at 360 pixels, that was 30% of the chart, and one swipe took the slope from
  10.4 to 6.39, unmarked. This adds weight to the question above about a dot that has moved.
- **Should months that are written as numbers be asked about?** Each of these rises by 2.00 per
  month, and is plotted without a word.
  - `Year|Month|Sales / 2025|11|10 / 2025|12|12 / 2026|1|14 / 2026|2|16` gives −0.376, since the
    years are taken for names.
  - `Month|Sales / 202511|10 / 202512|12 / 202601|14 / 202602|16` gives 0.0447.
  - `Month|Sales / 11.2025|10 / 12.2025|12 / 01.2026|14` gives −0.270.
- **Should a row named "Total" be asked about?** `Leeds|12|48 / York|7|50 / Hull|9|49 / Total|28|147`,
  under headings, has a slope of 4.99, where the shops' is −0.395. The verdict does name "Total".
- **Should a year be allowed as the heading beside times?** `Month|2026 / Jan|10 / Feb|12 / Mar|15`
  is refused because "“Month” isn’t a time", which doesn't point to the "2026" that caused it.
- **Should a quoted cell be allowed after a comma and a space,** as the dialog's example is spaced?
  `Leeds, "Jan 31, 2026", 5 / York, "Feb 3, 2026", 7` gets "Check its quotation marks", though
  they're right. It plots once the spaces between cells are taken out.
- **Should "No one point matters" speak only of the slope?** `Jan 2026|1 / Feb 2026|1 / Feb 2026|3 /
  Mar 2026|3` gets that verdict, beside a range from 3.67 to 4.33 that "shows how much one point
  matters".
