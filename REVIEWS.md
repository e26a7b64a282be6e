# Reviews

## 2027-01-08, at 3f9ad08

Two small bugs. No count, base, weight, margin or mark was found to be wrong.

### What was tried

All of it was on the built site, in Chromium.

- 120 cuts, from none to all 52 answers, spread over four weightings, the three confidences and all
  twelve column questions. 6,577 card rows and 32,061 table cells, both drawn and downloaded, were
  compared with a separate model that works from the respondents' download. Only bug 2 differed.
- 30 random sessions of clicks, chips, columns and Back, 513 steps in all. Each ended on the page
  that its address gives when it's loaded afresh. Also Back with Figures open, and broken links.
- Thirteen odd entries for a target, Restore, Back and Forward, and raking again during the replay.
  The 20 most lopsided targets all rake, as did 30,000 more in the model, within 8 steps.
- Searching, sorting and paging the respondents while the cut changes.
- Every section from 320 to 1,400 pixels wide, with the longest labels. None scrolls sideways.

### Bugs

1. **A click can move another answer under the finger, so clicking again changes the cut wrongly.**
   - Input: on a 390 × 800 touch screen, scroll Results until "£25,000–£49,999" is in the middle, with
     the top of "How they differ from the rest" showing below its card. Tap "Under £25,000", then
     "£25,000–£49,999", and then the same spot again.
   - Right answer: the answer stays where it was tapped and is let go, leaving `?cut=under_25k`.
     README.md says "Click it again to let go".
   - What it did: the second tap moved the answers up by 82 pixels, nearly two rows. The third tap
     picked "£80,000 or more", giving `?cut=under_25k.from_25k.from_80k`.
   - It depends on the scroll: with the card 120 pixels lower, nothing moved. At 1,400 × 900, with
     "Capital" and "Coast" clicked and the page scrolled to its foot, letting go of "Coast" left
     "North" under the pointer.
2. **Some shares that end in exactly a half are rounded down, though the rest are rounded up.**
   - Input: `?weights=off&cut=from_30.valleys`, and the Films card, whose base is 40.
   - Right answer: Comedy is 23 of 40, or exactly 57.5%, so 58%. The same card writes 47.5% as 48%,
     42.5% as 43% and 12.5% as 13%.
   - What it did: Comedy is 57%, while Figures says 57.5%.
   - Tables does the same, and so does the download at one decimal. In
     `?section=tables&columns=wish&weights=off&cut=monthly`, "Sweets" under "Better seats" is 23 of
     80, or 28.75%, and is saved as 28.7. It's rare: 4 of the 32,061 cells.

### For the owner to decide

These aren't counted as bugs.

1. **The download doesn't say that a combined row can be less than its sum.** With "Action" and
   "Comedy" clicked, it has 488, 615 and then 853 people, with no note. The page has one. Counting
   each person once looks right, but it departs from the ticket, and hasn't been confirmed.
2. **The limit of 30 goes by a question's base, even where a margin uses a smaller size.** In
   `?cut=family.under_25k`, "Islands" is 20% ±21.4, 4 people, ▲ vs 4%. Its base is an effective 34, but
   its margin is that of about 20 people, and is wider than the gap that's marked. Should an answer's
   own size have to reach 30 too?
3. **A link with bad targets falls back to the customer records without saying so.** In
   `?targets=28.30.23.19.34.24.20.16.7` the regions make 101. The only sign is that there's no
   "Custom targets" chip.

Three gaps that the owner has already accepted are as README.md describes them. `?cut=comedy` has a
mark by chance. `?cut=islands.would_buy` is 6 people, and has a mark on a card that shows a wider
group. `?targets=97.1.1.1.1.1.1.1.96` has an effective sample of 4.

## 2027-01-08, second review, at 569393b

Three small bugs, all in what's drawn or said. No figure or mark was found to be wrong. The code
hasn't changed since the first review, so that one's bugs and questions are still open.

### What was tried

All of it was on the built site, in Chromium, and on parts that the first review doesn't list.

- 180 views, spread over four weightings and the three confidences, were compared with a separate
  model. That covered all twelve Figures dialogs in each (9,431 rows), the warnings on the cards, the
  group's panel, and which lines both lists of findings choose, in order. The only difference was
  that Figures writes its People as "1165", where a card has "1,165".
- Each step of the replay, and the table of weights, against a separate raking for three sets of
  targets. Also a cut's download against the whole sample's, and ten forms under each weighting.
- Method's ten examples and Back from each, and the jump from a finding to its answer.
- The keyboard alone, the names that a screen reader is given, double clicks, four clicks in one
  frame, and 301 presses of one answer. Also leaving the site and coming back, with targets half typed.
- Dark mode, high contrast, larger text, a phone on its side, and printing to PDF.

### Bugs

1. **In high contrast, a clicked answer's label and share can't be read.**
   - Input: turn on forced colors, as a Windows contrast theme does, and click "Yes". This was seen
     with Chromium's emulation of `forced-colors: active`, and not on Windows itself.
   - Right answer: "Yes" and "41%" stay readable, as the other rows do.
   - What it did: they turn white on cream in the light theme, and black on dark brown in the dark
     one, so they all but vanish. Every answer that isn't clicked also has no bar.
2. **On a narrow phone, or with larger text, a label is drawn over its mark.**
   - Input: `?cut=from_60` at 320 pixels wide, and the Films card.
   - Right answer: "Documentary", and then "▲ vs 14%", both readable. SPEC.md promises marks on clear
     differences.
   - What it did: the label's last letters and the ▲ are on top of each other, for 13 pixels.
   - At 390 pixels with the browser's text size at 20, it's 25 pixels, and "Excellent" and
     "£50,000–£79,999" run into their marks too. At 360 and 390 with the usual text, nothing did.
3. **Figures says "Too few to compare" where the reason is that nobody else was asked.**
   - Input: click "No" under Monthly pass, and open Figures for "Why no pass". "In the app" and
     "Using the app" do the same.
   - Right answer: the card's reason, "Nobody else was asked", or no verdict. README.md says that when
     there's nobody to compare with, "that's the reason given". A larger sample wouldn't help.
   - What it did: under the heading "This group", every row says "Too few to compare", for a base of
     535. Only the sums below the table show that all 620 others weren't asked.

### For the owner to decide

1. **Should the page print properly?** Nothing promises it, but researchers hand these figures over.
   With backgrounds off, as is the default, Results prints no bars. What's left of each one is two
   ticks and the diamond for everyone else, which could be read as the group's share. A long cut also
   runs off the paper: on A4, the last chip of this one is "Income: £25,0".

       ?section=tables&columns=booking&cut=under_30.from_30.would_buy.might_buy.excellent.good.from_25k.from_50k
