# The Line of Best Fit

This page is an essay to play with, for anyone who has clicked "Add trendline" and wondered why it
chose that line. You swing a line by hand to shrink the squares on its misses, and then see the best
one. Later passages let you drag an outlier, swap the axes and try a line built from median slopes.
The last of the eight takes Anscombe's four famous charts, or your own figures, and shows which point
the trend depends on most.

## Start it

You need Stet, the language that the page is written in, and Node 22.15 or later. Run this in the
project's folder, and open the address that it prints.

    stet run --watch

Drag anything that has a ring, or Tab to it and use the arrow keys. Shift takes larger steps.
Nothing is saved or sent anywhere, so a reload starts afresh. Stet's pages are experimental, and
this one has only been tried in Chromium.

## Check your own figures

Scroll to the last passage, "Now check your own", and press "Paste your own…". Paste two columns
from your spreadsheet, the one that goes across first, and press "Plot them". To try it, paste these
sales, in which June is only half over.

```csv
Month, Sales
Jan 2026, 120
Feb 2026, 135
Mar 2026, 128
Apr 2026, 150
May 2026, 158
Jun 2026, 60
```

The usual trend line, which is the least-squares one, says that sales are falling. But June's dot is
orange, and the verdict under the chart tells you why.

> The conclusion depends most on Jun 2026. Without it, the slope reverses from −5.97 to 9.10 per month.

Press "Leave out the latest month", and the readings change like this. The table below them lets you
leave out any other month.

| Reading | As pasted | Without June |
|-|-|-|
| Least-squares slope | −5.97 per month | 9.10 per month |
| Median slope | 7.50 per month | 8.75 per month |
| Least-squares forecast for Jul 2026 | 104 | 175 |
| Median forecast for Jul 2026 | 169 | 176 |

If the page can't read your cells, it says why. A few kinds of paste
[are still misread without a word](#pastes-that-are-still-misread), so look through that list too.

## What is proved, and what is only tested

The mathematics is proved for any points: both kinds of line, leaving out a point, rounding, the
calendar and the forecast. In [the rules](#the-rules), *(proved)* marks just what a proof covers,
and the rest is only tested. The proofs say that an answer is right if one is given. Only the fits
are also proved not to overflow. Other arithmetic, such as an axis or a line's total, is checked for
overflow as it runs, and nothing proves that the browser has enough memory.

**Reading what's pasted or typed, handing it to the right rule, and showing the answer are only
tested.** So a misread cell can still give an exact fit to the wrong numbers. The tests do this:

- They generate sheets with each separator, and with headings, names, units, thousands, decimals and
  times. Each has to read back exactly, or agree with rounding and counting by hand. A sheet with a
  mistake, a single column or a cell that a comma has cut has to be refused, and one that only looks
  like those has to be plotted.
- They open the page, and compare its figures, lines, squares, marks and sentences with answers that
  were worked out separately. They drag, touch, press keys, sort the table by each column, and
  scroll it through 100 rows. They check the note about a moved dot after pairs of such steps.
- They try all 25,921 lines that a hand can draw, and drag 100 rows of nine digits to the corners.
- They measure the layout at widths from 340 pixels up, and look at the pixels in emulated high
  contrast, light and dark. The usual colors were only checked by eye.

## The rules

**The rules in bold must always hold.** They come first under each subject.

### The lines

- **No line beats the revealed line on total squared error.** A line's total is exactly the sum of
  its squared misses, and the reader's is never below the revealed one, even once both are rounded
  to two places *(all proved)*.
- **There's no slope, for either line, when every point has the same horizontal position, and only
  then** *(proved)*. The page explains why: every line through the average of such points fits them
  equally well *(proved)*.
- **Each two points that have a slope get exactly one vote on the median line,** and two in one
  column get none. Its slope is the middle vote, or the mean of the middle two. At most half the
  points are above it, and at most half below *(all proved)*. Its height is the median of those of
  the parallels through each point.
- The hand-drawn line passes through both its handles. Lifting it never turns it, and moves it as
  far as was asked unless an end meets the chart's edge *(all proved)*.
- The fits use exact fractions. A figure is rounded only to be shown, and then to its nearest last
  digit, with a half going away from zero *(the rounding is proved)*.
- A slope is shown to the cent or to three digits, and in a verdict to as many as show its change.
  In passage 6's table, a change that isn't zero but rounds to no cents reads "under 1¢".

### Leaving out a point

- **Each influence test leaves out exactly one point and keeps all the others,** even one at the
  same spot. There's one test for each point, and its line, the refit, is the least-squares line of
  those that were kept. If there's a slope, the table is given one row for each point *(all proved)*.
- **The points that matter most are exactly those whose absence changes the slope most.** Losing the
  slope counts as the largest change. Points that tie are all named, each once, and none is named if
  nothing changes *(all proved)*.
- **The button for the latest time, the table and the chart never disagree about what's left out.**
- **The point that the button picks is later than all the rest,** and it picks one whenever there's
  such a point and a slope. It counts as pressed exactly while that point is left out *(all proved)*.
- In passages 6 and 8, the points that matter most are orange, as they are in the verdict. If
  there's only one, its name is beside it. A point that's left out is a dashed ring, which is orange
  only if the point matters most.
- With time across, a button leaves out the latest point, as pressing its row does, and a second
  press puts it back. The verdict, the table's figures, the range and the forecast's time stay as
  they are. It works even while the number of periods ahead is refused.
- The button is disabled, with a reason, if there's no slope, or if several points share the latest
  time. Their rows still leave out one at a time.

### Rows and cells

- **Every pasted row becomes a point, unless it's blank or is taken for headings.** Anything that
  can't be read gets the sheet refused, with a reason, and is never skipped. The count is *proved*:
  there are as many points as rows, or one fewer for headings. None is lost if every row has a time
  across. Nor is one lost without the reader's word if the first row has digits in both columns, or
  the same word in both. That a row taken for headings really was, and that each point has its own
  row's numbers, are only tested.
- **A sheet has at most 100 points, and that many can't overflow the fits,** wherever they're
  dragged. That covers both kinds of line, every refit, their heights anywhere in a chart, and
  finding the points that matter most *(all proved)*.
- A sheet has two columns of numbers, or one of times and one of numbers, and may have headings. If
  there are three columns, the first is names, even if it holds numbers.
- Cells are divided by tabs if the text has any, or else by semicolons, or else by commas. If there
  are no tabs and only some rows have a semicolon, the reason quotes the first of them. So a sheet
  with commas between its cells is refused if a name has a semicolon.
- Ditto marks are refused. A quoted cell may have several lines, but is refused if it seems to hold
  a row of numbers, or both begins and ends with a separator or a line break.

### Commas inside cells

- **Where commas divide the cells, a doubtful sheet is refused, and never plotted from pieces of its
  cells.** Tabs or quotation marks take the doubt away.
- A sheet is doubtful if every row could be one amount with thousands, alone or after a name or a
  time, whatever the spacing before it: "1,200", "Leeds,1,200" or "Jan 2026, $1,200". Headings for
  every column settle it. After a time, the reason quotes an amount, and doesn't advise spaces.
- It's doubtful if even one row has a readable date that its comma would cut, such as
  "Jan 31, 2026", unless there are three headings. The reason quotes that date.
- Between commas, a name that's a number is refused, since it could be the next cell's thousands.

### Headings

- A first row of words is taken for headings, and one of numbers for a point. Above a column of
  times, a first row with a time across is always a point.
- The reader is asked if the row is two years, if it's the same word twice, whatever the capitals,
  or if both words could be values, as with "Q1", "R12", "#N/A" and "12 kg".
- Above a column of times, a heading may be empty, and its axis is then titled "Across" or "Up". If
  both are empty beside a name, the reader is asked, since that may be a point with nothing filled
  in. An empty heading counts wherever one is allowed, so ",Ads,Sales" is three headings.

### Numbers

- **A column that fits in nine digits is never rounded, and a column is marked as rounded exactly
  when one of its numbers was changed.** A longer one is rounded once, from the pasted digits, to
  the most decimals with which all of it fits. It's refused as too long exactly when it doesn't fit
  even as whole numbers, or when its numbers differ but would all round to the same *(all proved)*.
- While those points are shown, a note by the chart names each rounded column and the decimals kept.
- A number's nine digits are counted once it's given as many decimals as the rest of its column. The
  zero in "0.5" doesn't count, but zeros after the period do, so nine decimals is the most.
- A comma marks thousands, and a period marks decimals, as the dialog says.
- A column is refused if it has two different signs among $, €, £ and %, or % on only some of its
  numbers, and the reason quotes two cells that disagree *(finding them is proved)*. A currency sign
  on only some numbers is fine, since accounts are written that way.

### Times

- **Two points are as far apart across as the calendar says,** however their times were written.
  That's *proved* of any two dates, in days, months, quarters or years. Reading the dates, and
  choosing among those four, are only tested.
- The column across may hold one kind of time from the table below, in any capitals. A month's name
  is English, in full or three letters, or "Sept". Years run from 1900 to 2099, and two digits mean
  20xx. Rows with years may come in any order or share a time.
- An impossible date, any other form and mixed kinds are refused, and the reason quotes a cell. So
  "Jan-2026" and "31-Jan-2026" are refused, and so is "Jan 2026" above "1 Feb 2026".
- Months and quarters with no year are accepted exactly when each comes straight after the row
  above, and none comes twice *(proved)*.
- Slashes are read day first or month first, whichever reads every row. If both do, and they differ,
  the reader is asked. Dates that are all the first of a month, or all the last, count as months.
- The page writes a time as "Jan 2026", "Q1 2026", "31 Jan 2026" or "2026", with no year if none was
  given. It gives slopes per month, quarter, day or year, and no height at zero.

| Kind | Written like |
|-|-|
| Months | "Jan 2026", "Jan-26" or "2026-01" |
| Quarters | "Q1 2026" or "2026 Q1" |
| Months or quarters with no year | "Jan" or "Q1" |
| Days | "2026-01-31", "31 Jan 2026", "Jan 31, 2026", "31-Jan-26", "31/1/2026" or "1/31/26" |
| Years | "2026", if the heading is "Year" and every row has one. Otherwise they're plain numbers |

### The forecast

- **Every forecast is exactly its line's height at the named time, and never counts as a point**
  *(proved)*. The chart reaches that time, and marks the least-squares forecast with a diamond, or
  with an arrow at the edge if it's too high or low to show.
- **A forecast is never shown more coarsely than the figures that it came from.** Both forecasts and
  the range's ends have at least the upward axis's decimals *(proved)*, and more if it takes more to
  show three digits. The axis has its column's decimals, after any rounding, not counting those that
  are zero all down the column.
- **The range holds every refit's forecast, and each end is one of them.** In a tie, the earliest
  row is named. The refits are said to agree exactly when they do. If any has no slope, there's no
  range, and just those points are named *(all proved)*.
- The range shows how much one point matters. It isn't a margin of error, and says nothing about the
  median forecast. Two ends that barely differ can look the same.
- There's a forecast exactly when there's time across, a slope, and a whole number of periods ahead
  from 1 to 100. It's that far after the latest pasted time *(all proved)*, even while that point is
  left out. Each paste sets the number to 1, and typing anything but such a number gets a reason.

### Names

- **Points that were pasted under one name can be told apart, and naming them changes no figure.**
  Each has its time added wherever it's named, as in "Leeds, Mar 2026". If there's no time, or it
  doesn't help, it has its place among all the points instead, as in "Leeds, point 3". A time
  doesn't help if another point of that name has it too, or if the result was pasted as some other
  point's name. It's *proved* that each gets the right part, and that no two of one name get the same.
- **Sorted by name, points that are named by their times go by the calendar, and so do points that
  share a name,** if there's time across. Their ranks are *proved*, as is that other names keep
  their alphabetical order. Noticing that a name is its point's time, and sorting by the ranks, are
  only tested.
- In that order, the times come first, and points that share a name stay together. Points at one
  time, and all names when there's no time across, sort alphabetically by the whole name.
- Every name keeps its spelling, and one that nobody shares gets nothing added *(proved)*. So one
  that's pasted as "Leeds, point 3" can read the same as a third point that shares the name "Leeds".
- Names are the same whatever their capitals or the spacing between their words.
- A point with no name is named by its time, as pasted, or else like "Point 3". Such a name can be
  shared too.
- Where the table or the chart shortens a long name, the added part still shows, on a second line if
  it needs one.

### Moving a dot

- **The chart shows the figures that were pasted, or says that it doesn't.** While any pasted dot is
  away from its pasted place, a note under the chart says so, and doesn't shift the chart as it
  appears. Anscombe's charts get no note.
- The note's button, "Put my figures back", restores them all exactly, and keeps the point that's
  left out and the number ahead.
- Pasted dots go straight to their places, and never glide there. Moving a point while other dots
  are gliding sends them straight to where they were going.
- With time across, dots move only up and down.
- The trail on passage 2's map of all lines keeps the reader's last 800 moves.

### Axes and layout

- A pasted column's axis holds all its points, and doesn't go below zero unless one of them does
  *(proved)*.
- An axis has the labels that would fit a phone, on any screen. There are at least three, evenly
  spaced and apart, and it gets one more step if that's what it takes. It doesn't mix "8000" with
  "10,000", and years have no comma.
- The page fits a phone. The table shows all its columns, and wraps a figure that's too long for one.
- In high contrast, all the text and bars show, and the left-out row's name is struck through.

## Pastes that are still misread

The rules for reading a sheet are kept simple on purpose, so these are misread without a word.

| Pasted | Read as |
|-|-|
| "Dec-99", or "Jan-05" for 5 January | December 2099, or January 2005 |
| A financial year, "2009-10" | October 2009 |
| Months as numbers, "202512" or "12.2025" | Plain numbers, with a false gap at each new year |
| Columns of years, months as numbers, and figures | Names, with just the month's number across |
| The last days of quarters or years | Months, so the forecast is for a month later |
| A "Total" row, among numbers across | One more point |
| A first row with two different words for figures, such as "Leeds, n/a, closed" | Headings |
| A European "1.200" | 1.2 |
| "Jan 2026, 1, 200", with a space inside the amount | A name and a pair |
| Amounts with thousands, if one is mistyped, as in "1,200" above "2,35" | Pairs |
| Dates with commas, if none can be read, as in "Jan. 5, 2026, 14" | Names, with years across |
| Amounts or dates with commas, under a heading for each piece | The pieces |

## The code

    stet prove          # proves the claims
    stet test           # runs the tests, some of them in Chromium
    stet test --scripts # also looks at the page in high contrast
    stet release        # writes the site to site/dist

In site/src, rules/ has the mathematics and its proofs, chart/ draws and moves things, and passages/
has the essay. paste/ reads a spreadsheet's cells, and `read_sheet` in paste/sheet.stet lists its
steps, in the order in which they can refuse a sheet. Each file's tests are beside it. The script in
test/ drives Chromium itself, since Stet's page tests can't force colors.

The page uses Stet's look, extra/data_table, and the dialog and tooltips widgets. It leaves out:

- tabs, since the passages are read in order;
- toasts, since each message belongs beside its chart or field;
- shortcuts, since the only keys are the arrows on a focused handle;
- extra/zoomable, since dragging a chart moves its points, and every chart shows all of them;
- the data table's grid, since the table holds results, and pasted numbers are corrected as text.
