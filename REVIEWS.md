# Reviews

## 2027-01-08, at eff7196
**No bug found.**

### What I tried
- 90,000 keys, for 30,000 random seeds at each level, with `--given 99`. None failed or took a second,
  and each "Given on the sheet" line matched one worked out again from the key's conclusions.
- 7,805 of those cliffs, picked to cover every kind of conclusion, through test/pictures.py's check. It
  rejects hard-115643 and hard-337648, but by eye both keys are right about their pictures.
- 1,300 scrambled answers, some with missing, repeated or unknown letters, against a scorer that tries
  every choice. Each row agreed, and so did each conclusion's count in `--missed`.
- Class files that were empty, cut short, doubled, inside a cell, not UTF-8, piped, or `grade`'s own
  output. Also a byte order mark, odd quotes and spaces, a million blank rows and a 2 MB answer.
- Bad and odd values of `--given`, the largest seed, a linked folder, six runs of `new` at once, a
  folder in the key's place, and output to a full disk.
- Two sheets and two long keys, printed to PDF from a browser. Each took one page.

### For the owner to decide
All of these keep to README.md and NOTES.md, but could hurt a teacher.
1. **Should a letter on the picture keep a contact from dating a fault?** On hard-563955, the top of
   breccia D runs unbroken across the path of fault N (20 m across, 39 m up), so by the sheet's last
   ground rule N is older than D and I. But a letter I is 0.6 m away, and a plain contact needs 0.7 m.
   Nothing else is within 3 m. So the key says either order, and `ABJOPEMCFKHLDING` is accepted with
   16 of 16. A letter alone leaves an order open on at least 17 of the 90,000 cliffs.
2. **Should an unbroken erosion surface date a fault?** On hard-306926, erosion surface F runs unbroken
   across the path of fault I (48 m across, 32 m up). Only contacts between layers count, so
   `NHECPJDGMOFIABKL`, with I after F, is accepted. I found 18 such cliffs among the 30,000 hard ones.
3. **Should `new` say when it gives fewer letters than were asked for?** hard-1213 with `--given 5` has
   just B, yet its files are named `given-5`. 33 percent of easy cliffs, 32 of medium and 70 of hard
   stop at three letters or fewer. See also the open question in NOTES.md.
4. **Should README.md's warning about chance scores cover a head start?** With `--given 6` on easy-42, a
   student who writes nothing gets 75 percent, and one who fills both empty boxes wrongly gets 88. The
   scores don't show who had that copy.
5. **Should `grade` warn of a row that looks like an absence?** If the teacher fills the code down the
   whole column, a blank answer scores 0 and counts as a student who sat the exam. The word `absent`
   is read as letters, and gets 33 percent on easy-1.
6. **Should a name that looks like a formula be made safe?** `=1+1` is printed as it is, so a spreadsheet
   may run it. That matters if students type their own names into a form.
7. **Should a step be worded another way when its two heights are equal?** Conclusion 13 of hard-191078
   says "stepped across fault K (32 m up on the left, 32 m up on the right)". The contact dips, so the
   step is real, but the words seem to deny it. It was the only such key of the 90,000.

medium-55215 still accepts both faults before chert F, as the owner has already decided.
