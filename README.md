# Weighted Survey Results

A dashboard for an invented survey of 1,200 cinema customers. Too many older ones replied, so the
page rakes the replies to the known shares of age and region. That turns the main result round: the
raw replies reject a monthly pass by 47% to 31%, and the weighted ones want it by 41% to 34%.

- **Results.** Click any answer, and every other question is redrawn for those people, with margins
  of error, and with ▲ or ▼ where they clearly differ from everyone else. Click it again to let go.
  **Raw** turns the weights off, and **Figures** gives a question's numbers in full.
- **Weighting.** Play the raking step by step, change the known shares, and see what weights cost.
- **Respondents.** Read each person's form and weight, or download the group as CSV.
- **Method.** Read how the figures are made, with an example of each point to try.

The cut, the targets and the confidence are in the address, so a link repeats a view and Back undoes
a click. There's no server. The page is written in Stet, whose pages are experimental, and it has
only been tried in Chromium.

    stet run --watch    # serves the page, and needs Node 22.15 or later
    stet test           # runs the tests, a few of which need Chromium
    stet prove          # proves the claims
    stet release        # writes the site to site/dist

## The rules that it keeps

The proofs are about the code in site/src/rules, for any people, weights and cut, and for calls
that return. That the views pass it the right people, and draw what it gives back, is only tested.

| Rule | Proved | Only tested |
|-|-|-|
| People who were never asked a question stay out of its base. | A base is exactly the people in the group who were asked and answered, each counted once however many answers they gave. With those who skipped and those never asked, they make up the group. No answer outweighs its base. | Which questions are follow-ups, and dividing to get a share. |
| Filtering never changes anyone's weight. | A cut puts each person, unchanged, in the group or among the others. Every total for a question is the sum of the weights that its people came with. | Which people a cut picks, and that the page rakes the whole sample and not the group. |
| The exact unweighted count is always shown. | An answer's count is the number of people in the group who chose it. | That every answer is listed and drawn with its count, and that the group's stays in view. |
| No difference is marked when the effective sample is too small. | A marked answer has an effective sample of at least 30 on both sides, and so at least 30 real people. A comparison is refused as too small in no other case. | Which of the remaining differences are marked. |
| Margins widen with the weights. | The effective count is Kish's, rounded down, and is never more than the real count. | The margins themselves, against published intervals, and by how often they cover the truth in 100 invented surveys. |
| Age and region match the known shares. | Raking changes nothing but weights. The match is checked on every call: weights are given out only if every share is within 0.01 points of its target. | That raking finds such weights, even for the most lopsided targets. |

The figures that the page tests expect come from a separate calculation on the same forms. One test
also works out a group's shares and counts again from its downloaded CSV.

## What the brief left open

- A skip is left out of the base too, and is counted apart from "not asked". A stray tick under a
  question that the person wasn't asked is ignored.
- Two answers to one question mean either, and answers to different questions mean both. A question
  isn't cut by its own answers, and its card says who it's showing.
- "Everyone else" is every respondent outside the group, even one who skipped the clicked question
  or was never asked it.
- "Too small" is an effective sample under 30 on either side, judged for each question.
- A margin is the longer arm of a Wilson interval on the effective sample, and marks use Newcombe's
  test. Kish's formula ignores the precision that raking gains, so margins are a little cautious for
  answers that follow age closely. The shares that raking sets say "fixed" in place of a margin.
- Each answer is tested alone, with no correction for making many comparisons.
- Weights aren't trimmed, since the totals then might not match. They're kept to four decimals.

## The code

site/src/rules has the survey and its statistics, with no vars or views. site/src/survey.stet derives
the page's state from its address, and site/src/views draws it.

The page uses Stet's look, icons, tabs and dialogs, and extra/data_table for all three tables. Stet
has no part for charts, so the bars and dots are drawn here. Two parts that might have fitted were
left. The combobox's MultiSelect has a chip for each typed choice, and here answers are picked on
their bars, with a chip for each question. Tooltips would hide figures that should always show.
