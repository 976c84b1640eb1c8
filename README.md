# The Line of Best Fit

An essay to play with, for anyone who has clicked "Add trendline" and wondered why it chose that
line. In eight short passages, you:

1. swing a line by hand to shrink the squares on its misses, and then reveal the best one;
2. see your tries as a trail on a map of all lines, which is a single bowl;
3. drag one distant month until it overrules the other eleven;
4. swap the axes, and get a different line from the same dots;
5. compare a line that's built from median slopes;
6. refit without each month in turn, and see which one the conclusion depends on most;
7. squeeze the dots into a column, where no slope can be fitted;
8. run the influence test on Anscombe's quartet, or on cells pasted from your own spreadsheet, with
   a forecast if they have time across.

Drag anything that has a ring, or Tab to it and use the arrow keys. Shift takes larger steps.
Nothing is saved or sent anywhere.

It's written in Stet, whose pages are experimental. It has only been tried in Chromium, and these
commands need Node 22.15 or later.

    stet run --watch    # serves the page, and prints its address
    stet prove          # proves the claims
    stet test           # runs the tests, some of them in Chromium
    stet test --scripts # also looks at the page in high contrast
    stet release        # writes the site to site/dist

## The owner's decisions

- **Mixed units are refused.** A column of numbers may not have two different signs among $, €, £
  and %, or % on only some of its numbers. The reason quotes two cells that disagree. A currency
  sign on only some numbers is fine, since accounts are written that way.
- **Long decimals are rounded.** A column that's too long is rounded to the most decimals with which
  all of it fits in nine digits. That's done once, from the pasted digits, with a half going away
  from zero. While those points are shown, a note by the chart names each rounded column and the
  decimals kept. A column is refused if it doesn't fit even as whole numbers, or if its numbers
  differ but would all round to the same.
- **European numbers aren't read.** The dialog says that a period marks decimals, so "1.200" is 1.2.
- **Nothing outlasts a reload.**
- **The first of three columns is names,** even if it holds numbers.
- **The points that matter most are orange** in passages 6 and 8, as they are in the verdict. If
  there's only one, its name is beside it.
- In high contrast, the row that's left out shows its name, struck through, and the bars show.
- In passage 6's table, a change that isn't zero but rounds to no cents reads "under 1¢".
- A pasted column with no negative number gets no axis below zero. An axis has at least three
  labels, evenly spaced. It doesn't mix "8000" with "10,000", and years have no comma.

## A pasted dot that has moved

- **The chart shows the figures that were pasted, or says that it doesn't.** While any pasted dot is
  away from its pasted place, a note under the chart says so. Anscombe's charts get no note.
- Its button, "Put my figures back", restores them all exactly, and keeps the point that's left out
  and the number ahead. Pasted dots go straight to their places, and never glide there.

## Commas inside cells

**Where commas divide the cells, a doubtful sheet is refused, and never plotted from pieces of its
cells.** Tabs or quotation marks take the doubt away.

- A sheet is doubtful if every row could be one amount with thousands, alone or after a name or a
  time, whatever the spacing before it: "1,200", "Leeds,1,200" or "Jan 2026, $1,200". Headings for
  every column settle it. After a time, the reason quotes an amount, and doesn't advise spaces.
- It's doubtful if even one row has a readable date that its comma would cut, such as
  "Jan 31, 2026", unless there are three headings. The reason quotes that date.
- An empty heading counts wherever one is allowed, so ",Ads,Sales" is three headings.

## Where these rules stop

The rules for reading a sheet are kept simple on purpose, and the owner has settled the questions in
REVIEWS.md: the page stays as it is. **These pastes are still misread without a word.**

| Pasted | Read as |
|-|-|
| "Dec-99", or "Jan-05" for 5 January | December 2099, or January 2005 |
| A financial year, "2009-10" | October 2009 |
| Months as numbers, "202512" or "12.2025" | Plain numbers, with a false gap at each new year |
| Columns of years, months as numbers, and figures | Names, with just the month's number across |
| The last days of quarters or years | Months, so the forecast is for a month later |
| A "Total" row, among numbers across | One more point |
| A first row such as "Leeds, n/a, closed" | Headings |
| A European "1.200" | 1.2 |
| "Jan 2026, 1, 200", with a space inside the amount | A name and a pair |
| Amounts with thousands, if one is mistyped, as in "1,200" above "2,35" | Pairs |
| Dates with commas, if none can be read, as in "Jan. 5, 2026, 14" | Names, with years across |
| Amounts or dates with commas, under a heading for each piece | The pieces |

## Time across

The across column may hold one kind of time, in any capitals. A month's name is English, in full or
three letters, or "Sept". Years run from 1900 to 2099, and two digits mean 20xx.

| Kind | Written like |
|-|-|
| Months | "Jan 2026", "Jan-26" or "2026-01" |
| Quarters | "Q1 2026" or "2026 Q1" |
| Months or quarters with no year | "Jan" or "Q1", each straight after the row above, and none twice |
| Days | "2026-01-31", "31 Jan 2026", "Jan 31, 2026", "31-Jan-26", "31/1/2026" or "1/31/26" |
| Years | "2026", only under the heading "Year" |

- Mixed kinds, any other form and an impossible date are refused, and the reason quotes a cell.
- Slashes are read day first or month first, whichever reads every row. If both do, and they differ,
  the reader is asked. Dates that are all the first of a month, or all the last, count as months.
- Above a column of times, a first row with a time across is a point, and a heading may be empty.
- **Two points are as far apart across as the calendar says,** however their times were written.
  Rows with years may come in any order or share a time. These dots move only up and down.
- A point with no name is named by its time, as pasted. Elsewhere the page writes "Jan 2026",
  "Q1 2026", "31 Jan 2026" or "2026", with no year if none was given.
- Sorted by its first column, the table has points that are named by their times first, by the
  calendar. Points that share a name stay together, and go by the calendar too. Other names, points
  at one time, and all names when there's no time across, sort alphabetically by the whole name.
- The readings and the verdict give slopes per month, quarter, day or year, and no height at zero.

### The forecast

- It's for a whole number of months, quarters, days or years ahead, from 1 to 100, which each paste
  sets to 1. Anything else gets a reason and no forecast. It counts from the latest pasted time,
  even while that point is left out. If all the points share one time, there's none.
- **Every forecast is exactly its line's height at the named time, and never counts as a point.**
  The chart reaches that time, and marks the least-squares forecast with a diamond, or with an arrow
  at the edge if it's too high or low to show.
- **A forecast is never shown more coarsely than the figures that it came from.** Both forecasts and
  the range's ends have their column's decimals, after any rounding, or more if it takes more to
  show three digits. Decimals that are zero all down the column don't count.
- **The range holds every refit's forecast, and each end is one of them.** In a tie, the earliest
  row is named. It shows how much one point matters, and isn't a margin of error. If all the refits
  agree exactly, the page says so. If any has no slope, it names those points and gives no range.

### Leaving out the latest time

- A button by the forecast leaves out the point at the latest time, by the calendar, as pressing its
  row does. It shows as pressed exactly while that time is left out, and a second press puts it
  back. The verdict, the table's figures, the range and the forecast's time stay as they are.
- **The button, the table and the chart never disagree about what's left out.**
- It's disabled, with a reason, if the points have no slope, or if several share the latest time,
  since an influence test leaves out exactly one point. Their rows still leave out one at a time.
  It works even while the number of periods ahead is refused.

## Points that share a name

- Each has its time added wherever it's named, as in "Leeds, Mar 2026". If there's no time, or it
  doesn't help, the point has its place among all the points instead, as in "Leeds, point 3".
- A time doesn't help a point if another of that name has it too, or if the result was pasted as
  some other point's name. The rest of that name still get their times.
- Names are the same whatever their capitals or the spacing between their words, and each keeps its
  own spelling. The name that the page gives to a point with none counts too.
- **Points that were pasted under one name can be told apart, and naming them changes no figure.**
  Where the table or the chart shortens a name, the added part still shows.

## The rules, and what's proved

The fits use exact fractions, and their figures are only rounded to be shown. The rules below are
proved for any points, with one gap that they all share. **Reading what's pasted or typed, handing
it to the right rule, and showing the answer are only tested.** So a misread cell can still give an
exact fit to the wrong numbers, as in "Where these rules stop".

### The lines

- **No line beats the revealed line** on total squared error. A line's total is exactly the sum of
  its squared misses. The reader's total is never below the revealed one, even once both are rounded
  to two places.
- **There's no slope when every point has the same horizontal position, and only then.** That holds
  for the median line too. The page's reason is also proved: every line through the average of such
  points fits them equally well.
- **Each two points that have a slope get exactly one vote** on the median line. Its slope is the
  middle vote, or the mean of the middle two. At most half the points are above it, and at most
  half below.
- The hand-drawn line passes through both its handles. Lifting it never turns it, and moves it as
  far as was asked unless an end meets the chart's edge.
- A figure is rounded to its nearest last digit, with a half going away from zero. How many digits
  it gets is only tested, apart from a forecast's least number of decimals.

### Leaving out a point

- **Each influence test leaves out exactly one point and keeps all the others,** even one at the
  same spot. There's one test for each point, and its line, the refit, is the least-squares line of
  those that were kept. If there's a slope, the table is given one row for each point.
- **The points that matter most are exactly those whose absence changes the slope most.** Losing the
  slope counts as the largest change. Points that tie are all named, each once. None is named if
  nothing changes.
- **The point picked as the latest is later than all the rest.** One is picked whenever there's
  such a point and a slope. The latest time then counts as left out exactly when that point is.

### Pasted cells

- A sheet that's accepted has as many points as rows, or one fewer to allow for headings. None is
  lost if every row has a time across. If the first row has digits in both columns, or the same word
  in both, none is lost unless the reader says that it's headings. Only the count is proved, and
  not that a row taken for headings really was, or that each point has its own row's numbers.
- **A column that fits in nine digits is never rounded, and a column is marked as rounded exactly
  when one of its numbers was changed.** A longer one is rounded once, to the most decimals that
  fit. It's refused as too long exactly when it doesn't fit even as whole numbers, or when its
  numbers differ but would all round to the same.
- Two cells that disagree are found exactly when a column mixes units.
- A pasted column's axis holds all its points, and doesn't go below zero unless one of them does.
- **Any two points that share a name get different added parts.** Each gets its time if that helps,
  and otherwise its place. Other names get nothing, and every name keeps its spelling. That capitals
  and spacing make no difference is only tested. A name can still read the same as another that was
  pasted as, say, "Leeds, point 3".

### Times and forecasts

- **Any two dates are placed as many days, months, quarters or years apart as the calendar says.**
  Choosing among those four is only tested. Months and quarters with no year are accepted exactly
  when they come in turn, with none twice.
- **Points that are named by their times are ranked by the calendar, and so are points that share a
  name.** Other names keep their alphabetical order among themselves. Noticing that a name is its
  point's time, and sorting the table by those ranks, are only tested.
- There's a time to forecast exactly when there's time across, a slope, and a number ahead from 1 to
  100. It's that far after the latest point. Making room for it on the axis adds no point, and
  changes none.
- A line's height at that time is worked out exactly, and **is rounded to at least as many decimals
  as the upward axis has.** That the axis has its column's decimals is only tested.
- **The range runs from the lowest of the refits' forecasts to the highest,** and in a tie names
  the earliest row. It says nothing about the median forecast. The refits are said to agree exactly
  when they do. If any has no slope, there's no range, and just those are named.

### Large numbers

**A pasted sheet has at most 100 points, and that many can't overflow the fits,** wherever they're
dragged. That covers both kinds of line, every refit, their heights anywhere in a chart, and finding
the points that matter most. The other rules only say that an answer is right if one is given, and
nothing proves that the browser has enough memory.

## What's only tested

- That the views hand the right points to those rules, and show their answers: their figures, lines,
  squares and sentences, including the explanation of a column. The tests compare them with answers
  that were worked out separately.
- That the orange dots are the points that matter most: with one, a tie or none, during a drag, and
  while a point is left out. The color itself was only looked at.
- The table as it's drawn. It's sorted both ways by each column, and scrolled through 100 rows. Each
  point has to have one row, with its own figures, and a pressed row has to remove that point's dot.
  Its columns have to show whole at four widths, from 340 pixels up. Each kind of time is sorted.
- An axis's labels: their commas, that there are at least three, evenly spaced, and that the longest
  don't touch at 360 pixels.
- Writing rounded digits as text, and putting a slope or a height in the axes' units. All 25,921
  lines that a hand can draw are tried, and none shows a smaller total than the revealed line.
- That the median line's height is the mean of the middle two, and not another value between them.
- That no pasted row is dropped, or changed without a note. Generated sheets are read back with each
  separator, and with headings, names, units, thousands and up to nine decimals. Longer decimals are
  compared with rounding by hand. A sheet with a mistake is refused, and so is a single column.
- That doubtful comma sheets are refused. Generated amounts, with any spacing and after any kind of
  name or time, have to be refused, and so does one cut date among other rows. Sheets that only look
  like them have to be plotted.
- That the note shows exactly while a pasted dot has moved, after any two of eight kinds of step,
  and that its button restores every dot. It has to fit 360 pixels, and not shift the chart.
- That all the text and bars show in high contrast, light and dark. test/high_contrast.mjs looks at
  the pixels, with Chromium's emulation of forced colors.
- Reading and writing times, with the question about slashes and each refusal. Generated columns, in
  every form that has a month or a quarter and a year, are compared with counting by hand.
- That the forecast's readings, sentence, diamond and arrow show those answers, and follow a drag or
  a left-out point. That dots with times don't move sideways, and that their axis fits a phone.
- That the button, the table and the chart agree on what's left out, after presses of the button or
  a row, a drag, a sort or a paste. All three are drawn from one value.
- That added parts are used wherever a point is named, change no figure, and show at 360 pixels.
- The map's rings, dragging, touch, keys, and fitting on a phone.

All other arithmetic, such as a chart's axes and a line's total, is checked for overflow as it runs.
The tests show 100 rows of nine digits, whole or as decimals, and drag them to the chart's corners.

## Choices that the brief left open

- "The conclusion" is the slope, so a point's influence is how far the slope moves without it.
- For the median line, two points in one column get no vote, and an even number of votes gives the
  mean of the middle two. Its height is the median of those of the parallels through each point.
- Pasted cells are two columns of numbers, or one of times and one of numbers, with optional
  headings and a leading column of names. There may be 100 rows. A comma marks thousands, and blank
  rows are ignored. Anything else is refused with a reason, and not skipped.
- A number's nine digits are counted once it's given as many decimals as the rest of its column. The
  zero in "0.5" doesn't count, but zeros after the period do, so nine decimals is the most.
- Cells are divided by tabs if the text has any, or else by semicolons, or else by commas. So a
  sheet with commas between its cells is refused if a name has a semicolon, or is a number. If there
  are no tabs and only some rows have a semicolon, the reason quotes the first of them.
- A first row of words is taken for headings. The reader is asked if both words could be values, as
  with "Q1", "R12", "#N/A" and "12 kg", if they're the same word, whatever its capitals, or if the
  row is two years. Other numbers are a point. Two different words can't be told from headings, so a
  first shop whose figures are "TBD" and "pending" titles the axes, and isn't plotted.
- Ditto marks are refused. A quoted cell may have several lines, but is refused if it seems to hold
  a row of numbers, or both begins and ends with a separator or a line break.
- Only the listed forms are times, so "Jan-2026" and "31-Jan-2026" are refused. "Jan 2026" above
  "1 Feb 2026" is two kinds. Under "Year", a column stays numbers unless all are from 1900 to 2099.
- An empty heading titles its axis "Across" or "Up". If both are empty beside a name, the reader is
  asked, since that may be a point with nothing filled in.
- The ends of a range have the forecasts' digits, so two that barely differ can look the same.
- A slope is shown to the cent or to three digits, and in a verdict to as many as show its change.
- A point that's left out is a dashed ring, which is orange only if the point matters most.
- The table shortens a long name, and wraps a figure that's too long for its column.
- A name's added part takes a second line if it needs one.
- A name that nobody shares is never changed, so one that's pasted as "Leeds, point 3" can read the
  same as a third point that shares the name "Leeds".
- An axis has the labels that would fit a phone, on any screen. It gets one more step if that's what
  it takes to have three.
- Moving a point while the dots are gliding sends the others straight to where they were going.
- The trail on the map keeps the reader's last 800 moves.

## The code

In site/src, rules/ has the mathematics and its proofs, chart/ draws and moves things, passages/
has the essay, and paste/ reads a spreadsheet's cells. The script in test/ drives Chromium itself,
since Stet's page tests can't force colors.

The page uses Stet's look, extra/data_table, and the dialog and tooltips widgets. It leaves out:

- tabs, since the passages are read in order;
- toasts, since each message belongs beside its chart or field;
- shortcuts, since the only keys are the arrows on a focused handle;
- extra/zoomable, since dragging a chart moves its points, and every chart shows all of them;
- the data table's grid, since the table holds results, and pasted numbers are corrected as text.
