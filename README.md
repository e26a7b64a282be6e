# Weighted Survey Results

A dashboard for an invented survey of 1,200 cinema customers. Too many older ones replied, so the
page rakes the replies to the known shares of age and region. That turns the main result round: the
raw replies reject a monthly pass by 47% to 31%, and the weighted ones want it by 41% to 34%.

- **Results.** Click any answer, and every other question is redrawn for those people, with margins
  of error, and with ▲ or ▼ where they clearly differ from everyone else. Click it again to let go.
  Click two or more answers to a question, and a combined row such as "Yes or Maybe" adds them up.
  **Raw** turns the weights off, and **Figures** gives a question's numbers in full.
- **Tables.** Read every question by age, or by any other question, with tests between the columns.
  **Download tables** saves all eleven as one CSV.
- **Weighting.** Play the raking step by step, change the known shares, and see what weights cost.
- **Respondents.** Read each person's form and weight, or download the group as CSV.
- **Method.** Read how the figures are made, with an example of each point to try.

The cut, the targets, the confidence and the tables' columns are in the address, so a link repeats a
view and Back undoes a click. There's no server. The page is written in Stet, whose pages are
experimental, and it has only been tried in Chromium.

    stet run --watch    # serves the page, and needs Node 22.15 or later
    stet test           # runs the tests, a few of which need Chromium
    stet prove          # proves the claims
    stet release        # writes the site to site/dist

## The rules that it keeps

The proofs are about the code in site/src/rules, for any people, weights, cut and targets. They cover
calls that return: a sample weighing more than about 300,000 people would overflow, and panic. They
stop at the page. That it passes this code the right people and settings, and draws what comes back,
is only tested.

| Rule | Proved | Only tested |
|-|-|-|
| A click recuts every other question for those people. | A cut picks exactly the people who gave one of the clicked answers to each clicked question, in whatever order they were clicked. A question's figures are for the cut less that question's own answers, and that's the cut they report. | Keeping the cut in the address, and the words that describe it. |
| A group is compared only with people who answered what was clicked. | Everyone else is exactly the people outside the group who answered every question in the card's cut. Taking those who didn't out of the sample changes no share, base or mark on that card. A card's counts of the group, everyone else, and those left out as not asked and as skipped are exact, and add up to the whole sample. Going by the counts that it's given, "How they differ from the rest" has "That's everyone" as its reason only if there are no others and nobody is left out, and never blames a small sample when there are no others. | The sentences that give those counts and reasons, and which shares say "fixed". |
| People who were never asked a question stay out of its base. | A base is exactly the people who were asked and answered, each counted once however many answers they gave. The skipped and not-asked counts are exact, and the three make up the group. So it is for everyone else. A tick under "Why no pass" counts only after "No", and one under "Using the app" only after "In the app". A share is its answer's weight out of its base's, apart from rounding, and no answer outweighs its base. | Writing a share as a percentage. |
| Filtering never changes anyone's weight. | A cut puts each person, unchanged, in exactly one of the group, everyone else and those left out. Every total for a question is the sum of the weights that its people came with. | That the page rakes the whole sample and not the group. Every member's weight is read back in six cuts, under the default targets, custom ones and none. |
| The exact unweighted count is always shown. | Every answer has a row, whose count is the number of people in the group who chose it. Each line of "How they differ from the rest" and "What weighting changes" is one of those rows, with that row's shares. | That the cards and both lists draw those counts, that each card gives everyone else's base, and that the group's count stays in view. |
| No difference is marked when the effective sample is too small. | A marked answer, on a card or in "How they differ from the rest", has an effective sample of at least 30 on both sides, and so at least 30 real people. That list takes nothing from a card that shows a wider group. A comparison is refused as too small in no other case. "No clear difference" is the reason for an empty list exactly when some question was large enough to test. | That the page draws no other marks, and the reason that each card gives for having none. |
| Marks show clear differences from everyone else. | ▲ goes only on a weighted share that's above everyone else's, and ▼ only on one below. "How they differ from the rest" is empty only if none of the group's cards has a mark. | Whether a gap is wide enough to mark, against a slow model, and how often equal groups get a mark. Which answers the two lists choose, and their order. |
| Tables and Results never disagree. | Every other question has a table, in order, with a column for each answer to the column question. A column has exactly the counts, sums of weights and base that Results has for the table's cut plus its answer, and Total those for the cut alone, with the same answers clicked under the table's own question. The counts of Total's base who weren't asked the column question, or skipped it, are exact. | That both sections and the download turn those into the same shares, margins and "fixed". The rest of the download. |
| No test in a table has the same person on both sides. | ▲ and ▼ are against exactly those in the table's cut who answered the column question without that column's answer. Letters are used only if that question takes one answer, and then two columns could share someone only if their form had two answers to it. No two columns are each marked higher than the other. | That none of the 1,200 forms has two such answers. That Total gets no mark. |
| A table marks nothing on a small sample, and says what wasn't tested. | A letter or an arrow has an effective sample of at least 30 on both sides, and points the right way. A cell has just the marks that Results' test gives. It counts as not tested exactly when its column, or all that it could be compared with, is under 30. | Which letter names which column. That the page and the download give those marks and no others, and say "not tested". |
| A combined row counts the people who gave any of the clicked answers. | A card has one, after its answers, exactly when two or more of them are clicked, and it's for just those answers, in order. So has a table. It counts each of those people once, out of the same base as the rows above, and never outweighs that base. Where nobody gave two of its answers, its count and weight are the sums of theirs. What's proved above about marks holds for it too, and so does the agreement of Tables and Results. A card's other rows, marks and bases are what they'd be without those clicks. Neither list has a combined row. | Its label, margin and "fixed". That the card, **Figures**, the table and the download draw it alike. That it leaves a table's other marks alone, and fits a phone. |
| Margins widen with the weights. | The effective count is Kish's, rounded down, and is never more than the real count. No answer's own effective size is more than Kish's. | The margins that are made from those sizes, against published intervals and the slow model. How often they cover the truth, in 100 invented surveys and over every result of generated ones. That uneven weights widen the margin of a given share. |
| Raking makes age and region match the known shares. | Every age and region has the target that was given for it. Each step changes nothing but weights, and gives the same weight to any two people of the same age and region. The last step has exactly the weights that are given out. | That each step's weights are those of a textbook raking, and that it finds a match, for generated targets and the most lopsided ones. That the replay draws those steps. |

The match itself is checked on every call: raking gives out weights only if every share is within
0.01 points of its target. What's proved is that the check is right, and can't be skipped.

Most figures that the page tests expect come from a separate calculation on the same forms. The tests
in site/src/survey.tests work out their own, for every card, from the ticks and the downloaded weights.

## The rules in detail

- A skip is left out of the base too, and is counted apart from "not asked". A stray tick under a
  question that the person wasn't asked is ignored.
- Two answers to one question mean either, and answers to different questions mean both. A question
  isn't cut by its own answers, and its card says who it's showing.
- "Everyone else" is the people outside the group who answered every question in the cut. Anyone who
  skipped one, or was never asked it, is on neither side, even if another answer already puts them
  outside the group. A card goes by its own cut, which is the clicked answers less its own question's.
- When anyone is left out, "How they differ from the rest" accounts for all 1,200 in unweighted
  counts: the group, everyone else, not asked and skipped. Someone who wasn't asked one question and
  skipped another counts once, as not asked. **Figures** does the same for its card's cut, apart from
  the sums for the card's own base.
- When a group has nobody left to compare it with, nothing is marked, and that's the reason given,
  even if the group is also too small. The page says "That's everyone", or calls a share "fixed",
  only when the people shown are all 1,200.
- "Always shown" means that each of the group's shares has its count beside it. For everyone else, a
  card gives the base, and the count behind a "vs 33%" is only under **Figures**.
- "Too small" is an effective sample under 30 on either side, and each card is judged on its own
  base, without its skips. So a group under 30 can still see marks, on a card that shows a wider
  group or whose base is more evenly weighted.
- A margin is the longer arm of a Wilson interval on the effective sample, and marks use Newcombe's
  test. Where a share's own variance is larger than Kish's formula says, as for a rare answer from
  heavily weighted people, both use that variance. The shares that raking sets say "fixed" in place
  of a margin.
- A share that rests on a few people has no further warning, as its count is beside it. Its margin
  can still be too narrow: in simulated surveys, 95% intervals after one click covered the truth 96%
  of the time, but the worst of 2,300 only 86%.
- Each answer is tested alone, with no correction for making many comparisons. At 95%, a group picked
  at random gets two marks on average, and five such groups in six get at least one.
- Extreme targets are taken as entered, and weights aren't trimmed, since the totals then might not
  match. With 97% young and 96% islanders the effective sample is 4, and keeping weights to four
  decimals can put the smallest out by 14%.
- Targets that are typed but not yet raked last until a reload, or until the targets in use change.
  Method's examples need the customer records, so with custom targets they open in a new tab.

## The rules for Tables

- "Columns by" picks the column question, which is Age if the address names none or an unknown one.
  Each other question gets a table, whose columns are Total and then the column question's answers.
- A table's cut is the clicked answers, less those to its own question and to the column question.
  When that drops any, the table says who it shows. The bar above still counts the clicked group.
- Tables and Results never disagree. A column has the shares, margins, counts and base that Results
  gives for the table's cut plus that column's answer, and Total has those for the cut alone.
  Rounding, "fixed" and the dash for an empty base are the same too.
- Total includes people who didn't answer the column question. When its base has any, the table says
  how many are in no other column, as not asked and as skipped.
- If the column question takes one answer, its columns are lettered from A, and a cell lists the
  columns that it's clearly higher than, by the test that Results uses.
- If it takes several, the columns share people and have no letters. A cell gets ▲ or ▼ against those
  in the table's cut who answered the column question without giving that column's answer. On
  Results "everyone else" reaches outside that cut, so the marks there can differ.
- No test has the same person on both sides, and no two columns are each marked higher than the other.
  Total is never tested. Each test stands alone, with no correction for many comparisons.
- Nothing is marked unless both sides have an effective sample of at least 30 for that question. A
  column that's under 30, or has nothing of 30 to be compared with, is hatched and says "Not tested".
  That includes an empty one.
- The download has a line for each cell, by question, then row, then column. Share and Margin are
  points to one decimal, and are empty for an empty base. Margin may be "fixed". Mark is the letters,
  "higher", "lower" or "not tested", and is empty for Total and for no clear difference. Cut is that
  table's own. Weights is "Raw", "Customer records", or all nine custom targets.
- On a phone a wide table scrolls in its own frame, with its answers still in view.

## The rules for the combined row

- When two or more answers to a question are clicked, it gets one more row, under its last answer,
  for the people who gave any of them. Its label is those answers in the question's order, joined by
  "or". It looks like a total, and can't be clicked.
- If the question takes one answer, that's the clicked rows added up, before rounding.
- If it takes several, someone who gave more than one of the clicked answers is counted once, so the
  row can be less than their sum, and a note under it says so. The ticket says to add the rows up,
  but here that would give a count that isn't of people, and a share that could pass 100%: "Action or
  Comedy" is 78%, 853 people, where the sum would be 106%, 1,103.
- It's for the same people and base as the rows above it. Its margin and marks are worked out from
  its own share, as for any answer, and "fixed" and the dash for an empty base apply too.
- It's on the question's card, under **Figures**, in the question's table and in **Download tables**,
  with the same share, margin and count for the same people. Tables has no combined column.
- "How they differ from the rest" and "What weighting changes" list single answers only.
- A long label wraps, and doesn't make the page scroll sideways on a phone.

## The code

site/src/rules has the survey and its statistics, with no vars or views. site/src/survey.stet derives
the page's state from its address, and site/src/views draws it.

The page uses Stet's look, icons, tabs and dialogs, and extra/data_table for every table. The
cross-tables draw their own rows in it, so that each answer is a heading for a screen reader. Stet
has no part for charts, so the bars and dots are drawn here. Two parts that might have fitted were
left. The combobox's MultiSelect has a chip for each typed choice, and here answers are picked on
their bars, with a chip for each question. Tooltips would hide figures that should always show.
