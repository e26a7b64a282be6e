# Weighted Survey Results

A dashboard for an invented survey of 1,200 cinema customers. Too many older ones replied, so the
page rakes the replies to the known shares of age and region. That turns the main result round: the
raw replies reject a monthly pass by 47% to 31%, and the weighted ones want it by 41% to 34%.

- **Results.** Click any answer, and every other question is redrawn for those people, with margins
  of error, and with ▲ or ▼ where they clearly differ from everyone else. Click it again to let go.
  Click two or more answers to a question, and a combined row such as "Yes or Maybe" adds them up.
  **Raw** turns the weights off, and **Figures** gives a question's numbers in full.
- **Tables.** Read every question by age, or by any other question, with tests between the columns.
  **Download tables** saves all eleven as one CSV.
- **Weighting.** Play the raking step by step, change the known shares, and see what weights cost.
- **Respondents.** Read each person's form and weight, or download the group as CSV.
- **Method.** Read how the figures are made, with an example of each point to try.

The cut, the targets, the confidence and the tables' columns are in the address, so a link repeats a
view and Back undoes a click. There's no server. The page is written in Stet, whose pages are
experimental, and it has only been tried in Chromium.

    stet run --watch    # serves the page, and needs Node 22.15 or later
    stet test           # runs the tests, many of which need Chromium
    stet test --scripts # also checks larger text and high contrast, with the scripts in test/
    stet prove          # proves the claims
    stet release        # writes the site to site/dist

## The rules that it keeps

The proofs cover the calculations in site/src/rules, for any people, weights, clicks and targets. A
sample that weighed more than about 300,000 people would overflow and panic, but this one is 1,200.

Two things are only tested, for every rule below:

- **What you see.** That the page hands the calculations the right people and settings, and that it
  draws and downloads what comes back. This includes the address, "fixed", labels, column letters,
  every sentence, the layout, the colors, and that a clicked answer stays put.
- **How wide a margin is, and whether a gap is wide enough to mark.** The proofs say when a mark is
  forbidden, and which way it points, but not that a real difference gets one. Tests compare margins
  and marks with published intervals and a slow model. They also count how often margins cover the
  truth, and how often equal groups get a mark.

Below, a *cut* is the clicked answers, and its *group* is the people it picks. A *base* is the people
that a share is out of. An *effective sample* is how many people of equal weight would be as precise.

What follows is proved, except where it says otherwise.

**A click recuts every other question for those people.**
- The group is exactly the people who gave one of the clicked answers to each clicked question,
  whatever the order of the clicks.
- Each card goes by the cut less its own question's answers.

**A group is compared only with people who answered what was clicked.**
- "Everyone else" is exactly the people outside the group who answered every question in the card's
  cut. Those who didn't answer have no effect on that card's shares, bases or marks.
- The counts of the group, everyone else, not asked and skipped are exact, and make the whole sample.

**People who were never asked a question stay out of its base.**
- A base is exactly the people who were asked and answered, each counted once. Those who skipped, and
  those who weren't asked, are counted exactly. This holds for the group and for everyone else.
- A tick under "Why no pass" counts only after "No", and one under "Using the app" only after "In
  the app".
- A share is its answer's weight out of its base's, and no answer outweighs its base.

**Filtering never changes anyone's weight.**
- A cut leaves each person unchanged, and every total adds up the weights that its people came with.
- That the page rakes the whole sample, and not just the group, is only tested.

**The exact unweighted count is always shown.**
- Every answer has a row, which counts exactly the people in the group who chose it.
- Each line of "How they differ from the rest" and "What weighting changes" is one of those rows,
  with that row's shares. Which rows they choose, and in what order, is only tested.

**No difference is marked when the effective sample is too small.**
- A mark, on Results or in Tables, needs an effective sample of at least 30 on both sides, and so at
  least 30 real people. That's the base on each side. Far fewer may have given the marked answer.
- On Results, a comparison is refused as too small in no other case.
- An empty base on either side has a reason of its own, unless the card shows the whole sample. Which
  reason it is, and that the card and **Figures** show it, is only tested.
- A table's cell is "not tested" exactly when its column is under 30, or all that it could be
  compared with is.

**Marks show clear differences from everyone else.**
- ▲ or a letter goes only on a share that's above the one it's compared with, and ▼ only on one below.
- "How they differ from the rest" lists only marked answers, from the cards of questions that weren't
  clicked. It's empty only if none of those has a mark. A clicked question's card can still have one.
- When that list is empty, its reason is "No clear difference" exactly when one of those cards was
  large enough to test. It's "That's everyone" only if the group is the whole sample. It never blames
  a small sample when there's nobody to compare with.

**Tables and Results never disagree on a count, a weight or a base.** Their marks can differ.
- Each answer to the column question has a column, and each other question has a table. A table goes
  by the cut less the answers to its own question and to the column question.
- A column has the figures that Results gives for the table's cut plus that column's answer. Total
  has those for the cut alone.
- Those in Total's base who skipped the column question, or weren't asked it, are counted exactly.
- A cell's marks come from the same test that Results uses. That Total gets none is only tested.

**No test in a table has the same person on both sides.**
- ▲ and ▼ are against exactly those in the table's cut who answered the column question without
  giving that column's answer.
- Letters are used only if the column question takes one answer. Two columns could then share someone
  only if a form had two answers to it. That none of the 1,200 does is only tested.
- No two columns are each marked higher than the other.

**A combined row counts the people who gave any of the clicked answers.**
- A card or a table has one, after its answers, exactly when two or more of them are clicked.
- It counts each person once, out of the same base as the rows above. Where nobody gave two of its
  answers, it's the sum of their rows.
- The rules above for marks, and for Tables and Results agreeing, hold for it too.
- It changes no other row, mark or base on a card. For a table's marks, that's only tested.
- It's never in "How they differ from the rest" or "What weighting changes".

**An exact half is rounded up.**
- A row's share is exactly its answer's weight out of its base's, and it's rounded to the nearest
  step, with an exact half going up, for any number of decimals.
- Writing out the digits, "<1%" and ">99%" is only tested, for every share of up to 400 people.

**Margins widen with the weights.**
- The effective sample follows Kish's formula, rounded down, and is never more than the real count.
  One answer's own effective sample can be smaller than its base's, but never larger.
- It's only tested that margins are made from these, and so widen.

**Raking makes age and region match the known shares.**
- The match is checked on every call: raking gives out weights only if every age and region is within
  0.01 points of the target entered for it. What's proved is that the check is right, and can't be
  skipped.
- Each step changes nothing but weights, and people of the same age and region always weigh the same.
  The last step has the weights that are given out.
- It's only tested that raking finds a match and doesn't give up, even for the most lopsided targets,
  and that its weights are those of a textbook raking.

Most figures that the page tests expect come from a separate calculation on the same forms. The tests
in site/src/survey.tests work out their own, for every card, from the ticks and the downloaded weights.

## The rules in detail

- A skip is left out of the base too, and is counted apart from "not asked". A stray tick under a
  question that the person wasn't asked is ignored.
- Two answers to one question mean either, and answers to different questions mean both. A question
  isn't cut by its own answers, and its card says who it's showing.
- An answer that's clicked or let go stays within 2 pixels of where it was on the screen, so clicking
  the same spot twice leaves the cut as it was. Where the page can't scroll far enough for that, at
  its top or its foot, it gets blank space until the cut next changes.
- "Everyone else" is the people outside the group who answered every question in the cut. Anyone who
  skipped one, or was never asked it, is on neither side, even if another answer already puts them
  outside the group. A card goes by its own cut, which is the clicked answers less its own question's.
- When anyone is left out, "How they differ from the rest" accounts for all 1,200 in unweighted
  counts: the group, everyone else, not asked and skipped. Someone who wasn't asked one question and
  skipped another counts once, as not asked. **Figures** does the same for its card's cut, apart from
  the sums for the card's own base.
- When a group has nobody left to compare it with, nothing is marked, and that's the reason given,
  even if the group is also too small. The page says "That's everyone", or calls a share "fixed",
  only when the people shown are all 1,200.
- A share is rounded once, from its exact fraction, and an exact half goes up, to however many
  decimals it's shown. Among whole percentages, a share under 0.5% is "<1%" unless it's nobody, and
  one of 99.5% or more is ">99%" unless it's everybody.
- From 320 pixels wide, with the browser's text size at 16 or 20, no part of an answer's row covers
  another or is cut short, and the page doesn't scroll sideways. Figures that don't fit beside their
  label go on the next line.
- In light and dark forced colors, text, bars and keys all show, and a clicked answer is filled with
  the system's highlight. The dots keep their own colors. Tables' untested columns lose their
  hatching, but still say "Not tested".
- When either side's base is empty, **Figures** gives the card's reason once, and no row has a
  verdict, so none says "Too few to compare". If the card shows all 1,200, there's no reason to give.
- "Always shown" means that each of the group's shares has its count beside it. For everyone else, a
  card gives the base, and the count behind a "vs 33%" is only under **Figures**.
- "Too small" is an effective sample under 30 on either side, and each card is judged on its own
  base, without its skips. So a group under 30 can still see marks, on a card that shows a wider
  group or whose base is more evenly weighted.
- A margin is the longer arm of a Wilson interval on the effective sample, and marks use Newcombe's
  test. Where a share's own variance is larger than Kish's formula says, as for a rare answer from
  heavily weighted people, both use that variance. The shares that raking sets say "fixed" in place
  of a margin.
- A share that rests on a few people has no further warning, as its count is beside it. Its margin
  can still be too narrow: in simulated surveys, 95% intervals after one click covered the truth 96%
  of the time, but the worst of 2,300 only 86%.
- Each answer is tested alone, with no correction for making many comparisons. At 95%, a group picked
  at random gets two marks on average, and five such groups in six get at least one.
- Extreme targets are taken as entered, and weights aren't trimmed, since the totals then might not
  match. With 97% young and 96% islanders the effective sample is 4, and keeping weights to four
  decimals can put the smallest out by 14%.
- Targets that are typed but not yet raked last until a reload, or until the targets in use change.
  Method's examples need the customer records, so with custom targets they open in a new tab.

## The rules for Tables

- "Columns by" picks the column question, which is Age if the address names none or an unknown one.
  Each other question gets a table, whose columns are Total and then the column question's answers.
- A table's cut is the clicked answers, less those to its own question and to the column question.
  When that drops any, the table says who it shows. The bar above still counts the clicked group.
- Tables and Results never disagree. A column has the shares, margins, counts and base that Results
  gives for the table's cut plus that column's answer, and Total has those for the cut alone.
  Rounding, "fixed" and the dash for an empty base are the same too.
- Total includes people who didn't answer the column question. When its base has any, the table says
  how many are in no other column, as not asked and as skipped.
- If the column question takes one answer, its columns are lettered from A, and a cell lists the
  columns that it's clearly higher than, by the test that Results uses.
- If it takes several, the columns share people and have no letters. A cell gets ▲ or ▼ against those
  in the table's cut who answered the column question without giving that column's answer. On
  Results "everyone else" reaches outside that cut, so the marks there can differ.
- No test has the same person on both sides, and no two columns are each marked higher than the other.
  Total is never tested. Each test stands alone, with no correction for many comparisons.
- Nothing is marked unless both sides have an effective sample of at least 30 for that question. A
  column that's under 30, or has nothing of 30 to be compared with, is hatched and says "Not tested".
  That includes an empty one.
- The download has a line for each cell, by question, then row, then column. Share and Margin are
  points to one decimal, and are empty for an empty base. Margin may be "fixed". Mark is the letters,
  "higher", "lower" or "not tested", and is empty for Total and for no clear difference. Cut is that
  table's own. Weights is "Raw", "Customer records", or all nine custom targets.
- On a phone a wide table scrolls in its own frame, with its answers still in view.

## The rules for the combined row

- When two or more answers to a question are clicked, it gets one more row, under its last answer,
  for the people who gave any of them. Its label is those answers in the question's order, joined by
  "or". It looks like a total, and can't be clicked.
- If the question takes one answer, that's the clicked rows added up, before rounding.
- If it takes several, someone who gave more than one of the clicked answers is counted once, so the
  row can be less than their sum, and a note under it says so. "Action or Comedy" is 78%, 853
  people, where the sum would be 106%, 1,103. The download has no such note.
- It's for the same people and base as the rows above it. Its margin and marks are worked out from
  its own share, as for any answer, and "fixed" and the dash for an empty base apply too.
- It's on the question's card, under **Figures**, in the question's table and in **Download tables**,
  with the same share, margin and count for the same people. Tables has no combined column.
- "How they differ from the rest" and "What weighting changes" list single answers only.
- A long label wraps, and doesn't make the page scroll sideways on a phone.

## Limits

- A link with bad targets falls back to the customer records without a message.
- Printing isn't promised. By default a printout has no bars, and a long cut can run off the paper.

## The code

site/src/rules has the survey and its statistics, with no vars or views. site/src/survey.stet derives
the page's state from its address, and site/src/views draws it. Stet's page tests can't set the
browser's text size or force its colors, so the two scripts in test/ drive Chromium themselves.

The page uses Stet's look, icons, tabs and dialogs, and extra/data_table for every table. The
cross-tables draw their own rows in it, so that each answer is a heading for a screen reader. Stet
has no part for charts, so the bars and dots are drawn here. Two parts that might have fitted were
left. The combobox's MultiSelect has a chip for each typed choice, and here answers are picked on
their bars, with a chip for each question. Tooltips would hide figures that should always show.
