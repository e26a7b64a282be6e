# Reviews

## 2027-01-08, at 3f9ad08

Two small bugs. No count, base, weight, margin or mark was found to be wrong.

### What was tried

All of it was on the built site, in Chromium.

- 120 cuts, from none to all 52 answers, spread over four weightings, the three confidences and all
  twelve column questions. 6,577 card rows and 32,061 table cells, both drawn and downloaded, were
  compared with a separate model that works from the respondents' download. Only bug 2 differed.
- 30 random sessions of clicks, chips, columns and Back, 513 steps in all. Each ended on the page
  that its address gives when it's loaded afresh. Also Back with Figures open, and broken links.
- Thirteen odd entries for a target, Restore, Back and Forward, and raking again during the replay.
  The 20 most lopsided targets all rake, as did 30,000 more in the model, within 8 steps.
- Searching, sorting and paging the respondents while the cut changes.
- Every section from 320 to 1,400 pixels wide, with the longest labels. None scrolls sideways.

### Bugs

1. **A click can move another answer under the finger, so clicking again changes the cut wrongly.**
   - Input: on a 390 × 800 touch screen, scroll Results until "£25,000–£49,999" is in the middle, with
     the top of "How they differ from the rest" showing below its card. Tap "Under £25,000", then
     "£25,000–£49,999", and then the same spot again.
   - Right answer: the answer stays where it was tapped and is let go, leaving `?cut=under_25k`.
     README.md says "Click it again to let go".
   - What it did: the second tap moved the answers up by 82 pixels, nearly two rows. The third tap
     picked "£80,000 or more", giving `?cut=under_25k.from_25k.from_80k`.
   - It depends on the scroll: with the card 120 pixels lower, nothing moved. At 1,400 × 900, with
     "Capital" and "Coast" clicked and the page scrolled to its foot, letting go of "Coast" left
     "North" under the pointer.
2. **Some shares that end in exactly a half are rounded down, though the rest are rounded up.**
   - Input: `?weights=off&cut=from_30.valleys`, and the Films card, whose base is 40.
   - Right answer: Comedy is 23 of 40, or exactly 57.5%, so 58%. The same card writes 47.5% as 48%,
     42.5% as 43% and 12.5% as 13%.
   - What it did: Comedy is 57%, while Figures says 57.5%.
   - Tables does the same, and so does the download at one decimal. In
     `?section=tables&columns=wish&weights=off&cut=monthly`, "Sweets" under "Better seats" is 23 of
     80, or 28.75%, and is saved as 28.7. It's rare: 4 of the 32,061 cells.

### For the owner to decide

These aren't counted as bugs.

1. **The download doesn't say that a combined row can be less than its sum.** With "Action" and
   "Comedy" clicked, it has 488, 615 and then 853 people, with no note. The page has one. Counting
   each person once looks right, but it departs from the ticket, and hasn't been confirmed.
2. **The limit of 30 goes by a question's base, even where a margin uses a smaller size.** In
   `?cut=family.under_25k`, "Islands" is 20% ±21.4, 4 people, ▲ vs 4%. Its base is an effective 34, but
   its margin is that of about 20 people, and is wider than the gap that's marked. Should an answer's
   own size have to reach 30 too?
3. **A link with bad targets falls back to the customer records without saying so.** In
   `?targets=28.30.23.19.34.24.20.16.7` the regions make 101. The only sign is that there's no
   "Custom targets" chip.

Three gaps that the owner has already accepted are as README.md describes them. `?cut=comedy` has a
mark by chance. `?cut=islands.would_buy` is 6 people, and has a mark on a card that shows a wider
group. `?targets=97.1.1.1.1.1.1.1.96` has an effective sample of 4.
