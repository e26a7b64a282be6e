# Weighted Survey Results

This page is a dashboard for an invented survey of 1,200 cinema customers. Too many older ones
replied, so the page weights the replies by raking, which scales them until ages and regions match
their known shares. That turns the main result round: the raw replies reject a monthly pass by 47%
to 31%, and the weighted ones want it by 41% to 34%. It runs in a browser, with no server.

## Try it

You need Stet, and Node 22.15 or later. Run this in the project's folder:

    stet run --watch

Open http://127.0.0.1:8080, and click **18–29** under "How old are you?". The bar at the top now
counts 137 people, and the other questions are redrawn for them. The monthly pass reads:

| Answer | Mark     | Share | Margin | People |
|--------|----------|-------|--------|--------|
| Yes    | ▲ vs 33% | 64%   | ±8.7   | 85     |
| Maybe  |          | 26%   | ±8.3   | 35     |
| No     | ▼ vs 43% | 11%   | ±6.8   | 13     |

So 64% of the young would buy a pass, which is clearly more than the 33% of everyone else. Click
the answer again to let it go. **Raw** turns the weights off, and **Figures** gives a question's
numbers in full. Your choices are in the address, so a link repeats a view and Back undoes a click.

That section is **Results**, and there are four more:

- **Tables** shows every question by age, or by any other question, and saves them as one CSV.
- **Weighting** replays the raking, lets you change its targets, and shows what the weights cost.
- **Respondents** shows each person's form and weight, and saves the group as CSV.
- **Method** explains the figures, with an example of each point to try.

## The rules

A *cut* is the clicked answers, and its *group* is the people it picks. A *base* is the people that
a share is out of. An *effective sample* is how many people of equal weight would be as precise,
and a base is *too small* if that is under 30.

The proofs cover the calculations, for any people, weights, clicks and targets. For every rule, it's
only tested that the page hands them the right people and settings, and that it draws, words and
downloads what comes back.

### Cuts and bases

These rules are proved:

- The group is the people who gave one of the clicked answers to each clicked question, whatever the
  order of the clicks. Each card goes by the cut less its own question's answers.
- *Everyone else* is the people outside a card's group who answered every question in its cut.
  Those who didn't have no effect on the card's shares, bases or marks.
- The counts of the group, everyone else, not asked and skipped are exact, and make the whole
  sample. Someone who wasn't asked one clicked question and skipped another counts as not asked.
- On each side, a base is the people who were asked and answered, each counted once. Those who
  skipped and those who weren't asked are counted apart.
- A tick under "Why no pass" counts only after "No", and one under "Using the app" only after "In
  the app".
- Every answer has a row, with the exact number in the group who chose it. Its share is their weight
  out of the base's, and is never over 100%.
- A share is rounded from that exact fraction, to however many decimals, and an exact half goes up.

These are only tested:

- A card or a table says who it shows, if that isn't the clicked group. The bar at the top always
  counts the clicked group.
- When a cut leaves anyone out, "How they differ from the rest" and Figures account for all 1,200.
- Each of the group's shares has its count beside it. For everyone else a card gives the base, and
  Figures has the counts.
- A share's digits are written as long division gives them. Among whole percentages, only nobody is
  0% and only everybody is 100%, so the page writes "<1%" and ">99%". An empty base has a dash.

### Weights and margins

These rules are proved:

- Raking gives out weights only if every age and region is within 0.01 points of its target. The
  match is checked on every call, and what's proved is that the check is right and can't be skipped.
- Each step changes nothing but weights, and people of the same age and region always weigh the
  same. The last step has the weights that are given out.
- A cut leaves each person unchanged, and every total adds up the weights that its people came with.
- The effective sample follows Kish's formula, rounded down, and is never more than the real count.
  One answer's own effective sample can be smaller than its base's, but never larger.

These are only tested:

- The page rakes the whole sample, so filtering never changes a weight.
- Raking finds a match even for the most lopsided targets, with the weights of a textbook raking.
- A margin is the longer arm of a Wilson interval on the effective sample, so uneven weights widen
  it. Where an answer's own effective sample is smaller, as for a rare answer from heavily weighted
  people, its margin and its marks use that one.
- Raking sets the ages and regions of all 1,200, so those shares say "fixed" in place of a margin.
- Targets that are typed but not raked last until a reload, or until the targets in use change. With
  custom targets, Method's examples open in a new tab, since they need the customer records.

### Marks and findings

These rules are proved:

- Nothing is marked, on Results or in Tables, if the base on either side is too small. On Results, a
  comparison is refused in no other case.
- ▲ or a letter goes only on a share that's above the one it's compared with, and ▼ only on one
  that's below.
- An empty base on either side gets a reason of its own, unless the card shows the whole sample.
- Each line of "How they differ from the rest" and "What weighting changes" is a single answer's
  row, with that row's shares.
- The first of those lists has only marked answers, from questions that weren't clicked. It's empty
  only if none of those has a mark.
- When it's empty, it says "No clear difference" exactly when one of those questions was tested, and
  "That's everyone" only for the whole sample. It never blames a small sample when there's nobody
  to compare with.

These are only tested:

- A gap is marked when it passes Newcombe's test.
- Both lists of findings have the widest gaps first, with at most one for each question.
- A card gives at most one reason for having no marks. An empty base in the group comes first, then
  an empty one among everyone else, and then a base that's too small. site/src/rules/reasons.stet
  lists them all.
- When either base is empty, Figures has no verdicts. It gives the card's reason once, unless the
  card shows all 1,200.

### Tables

These rules are proved:

- Each answer to the column question has a column, and each other question has a table. A table goes
  by the cut less the answers to its own question and to the column question.
- A column has the counts, weights and base that Results gives for the table's cut plus that
  column's answer. Total has those for the cut alone, and the people in its base who didn't answer
  the column question are counted exactly.
- If the column question takes one answer, a cell has the letters of the columns that it's clearly
  higher than, by the test that Results uses. No two columns are each marked higher than the other.
- If it takes several, the columns share people and have no letters. A cell gets ▲ or ▼ against
  those in the table's cut who answered that question without giving the column's answer, so nobody
  is on both sides. On Results the other side reaches outside that cut, so the marks can differ.
- A column goes untested exactly when its base is too small, or every base that it could be compared
  with is.

These are only tested:

- The column question is Age, unless the address names another. Columns are lettered from A.
- A cell's share and margin are written just as Results writes them for the same people.
- Lettered columns share nobody, since no form has two answers to a question that takes one.
- Total has no marks. An untested column is hatched and says "Not tested: too few to compare", even
  if it's empty.
- The download has a line for each cell, by question, then row, then column. Share and Margin are
  points to one decimal, or empty for an empty base, and Margin may be "fixed". Mark is the letters,
  "higher", "lower", "not tested" or empty. Cut is the table's own, and Weights is "Raw", "Customer
  records" or all nine custom targets.

### The combined row

These rules are proved:

- A card or a table has one more row, after its answers, exactly when two or more of them are
  clicked. Its share, base and marks follow the rules for any row.
- It counts everyone who gave any of those answers, once each. Where nobody gave two, it's the sum
  of their rows.
- It changes no other row, mark or base on a card.

These are only tested:

- It changes no other mark in a table, and there's no combined column.
- Its label is the answers in the question's order, as in "Yes or Maybe". It looks like a total,
  can't be clicked, and is also under Figures and in the tables' download.
- Where a question takes several answers, a note says that each person counts once. "Action or
  Comedy" is 78%, where the sum would be 106%.

### On the screen

These rules are only tested:

- An answer that's clicked or let go stays within 2 pixels of where it was. Where the page can't
  scroll far enough for that, it gets blank space until the cut next changes.
- From 320 pixels wide, with the browser's text size at 16 or 20, no part of a row covers another or
  is cut short, and the page doesn't scroll sideways. Long labels and figures wrap, and a wide table
  scrolls in its own frame, with its answers still in view.
- In light and dark forced colors, text, bars and keys all show, a clicked answer has the system's
  highlight, and the dots keep their own colors.

## Limits

- Each answer is tested alone, with no correction for many comparisons. At 95%, a group picked at
  random gets two marks on average, and five such groups in six get at least one.
- "Too small" goes by each card's own base, so far fewer people may have given a marked answer. A
  small group can still see marks on a card that shows a wider group or has more even weights.
- A share that rests on a few people has no warning but its count, and its margin can be too narrow.
  In simulated surveys, 95% intervals after one click covered the truth 96% of the time, but the
  worst of 2,300 only 86%.
- Extreme targets are taken as entered, and weights aren't trimmed, since the totals then might not
  match. With 97% young and 96% islanders the effective sample is 4, and keeping weights to four
  decimals can put the smallest out by 14%.
- A sample that weighed more than about 300,000 people would overflow and panic.
- A link with bad targets falls back to the customer records without a message.
- The tables' download has no note that a combined row can be less than its sum.
- In forced colors, untested columns lose their hatching but keep their heading.
- Printing isn't promised. By default a printout has no bars, and a long cut can run off the paper.
- Stet's pages are experimental, and this one has only been tried in Chromium.

## Working on the code

    stet test           # runs the tests, many of which need Chromium
    stet test --scripts # also checks larger text and forced colors, with the scripts in test/
    stet prove          # proves the claims
    stet release        # writes the site to site/dist

site/src/rules has the survey, its statistics and their proofs. site/src/survey.stet derives the
page's state from its address, and site/src/views draws it. Tests sit beside what they check, and
those that work the page share the helpers in site/src/reading.tests.

Most figures that the page tests expect were worked out separately from the same forms, and
site/src/survey.tests works out its own for every card. Margins and marks are compared with
published intervals and a slow model, and tests count how often margins cover the truth and how
often equal groups get a mark.

The page uses Stet's look, icons, tabs and dialogs, and extra/data_table for every table. The
cross-tables draw their own rows in it, so that each answer is a heading for a screen reader. Stet
has no part for charts, so the bars and dots are drawn here. The combobox's MultiSelect was left
because answers are picked on their bars, with a chip for each question and not for each choice.
Tooltips were left because they would hide figures that should always show.
