# Reviews
The owner has settled all of the questions in the two reviews of 2027-01-08. README.md and NOTES.md say
what holds today.

## 2027-01-08, at eff7196
**No bug found.**

### What I tried
- 90,000 keys, for 30,000 random seeds at each level, with `--given 99`. None failed or took a second,
  and each "Given on the sheet" line matched one worked out again from the key's conclusions.
- 7,805 of those cliffs, picked to cover every kind of conclusion, through test/pictures.py's check. It
  rejects hard-115643 and hard-337648, but by eye both keys are right about their pictures.
- 1,300 scrambled answers, some with missing, repeated or unknown letters, against a scorer that tries
  every choice. Each row agreed, and so did each conclusion's count in `--missed`.
- Class files that were empty, cut short, doubled, inside a cell, not UTF-8, piped, or `grade`'s own
  output. Also a byte order mark, odd quotes and spaces, a million blank rows and a 2 MB answer.
- Bad and odd values of `--given`, the largest seed, a linked folder, six runs of `new` at once, a
  folder in the key's place, and output to a full disk.
- Two sheets and two long keys, printed to PDF from a browser. Each took one page.

### For the owner to decide
All of these keep to README.md and NOTES.md, but could hurt a teacher.
1. **Should a letter on the picture keep a contact from dating a fault?** On hard-563955, the top of
   breccia D runs unbroken across the path of fault N (20 m across, 39 m up), so by the sheet's last
   ground rule N is older than D and I. But a letter I is 0.6 m away, and a plain contact needs 0.7 m.
   Nothing else is within 3 m. So the key says either order, and `ABJOPEMCFKHLDING` is accepted with
   16 of 16. A letter alone leaves an order open on at least 17 of the 90,000 cliffs.
2. **Should an unbroken erosion surface date a fault?** On hard-306926, erosion surface F runs unbroken
   across the path of fault I (48 m across, 32 m up). Only contacts between layers count, so
   `NHECPJDGMOFIABKL`, with I after F, is accepted. I found 18 such cliffs among the 30,000 hard ones.
3. **Should `new` say when it gives fewer letters than were asked for?** hard-1213 with `--given 5` has
   just B, yet its files are named `given-5`. 33 percent of easy cliffs, 32 of medium and 70 of hard
   stop at three letters or fewer. See also the open question in NOTES.md.
4. **Should README.md's warning about chance scores cover a head start?** With `--given 6` on easy-42, a
   student who writes nothing gets 75 percent, and one who fills both empty boxes wrongly gets 88. The
   scores don't show who had that copy.
5. **Should `grade` warn of a row that looks like an absence?** If the teacher fills the code down the
   whole column, a blank answer scores 0 and counts as a student who sat the exam. The word `absent`
   is read as letters, and gets 33 percent on easy-1.
6. **Should a name that looks like a formula be made safe?** `=1+1` is printed as it is, so a spreadsheet
   may run it. That matters if students type their own names into a form.
7. **Should a step be worded another way when its two heights are equal?** Conclusion 13 of hard-191078
   says "stepped across fault K (32 m up on the left, 32 m up on the right)". The contact dips, so the
   step is real, but the words seem to deny it. It was the only such key of the 90,000.

medium-55215 still accepts both faults before chert F, as the owner has already decided.

## 2027-01-08, at 3dd468a
**No bug found.** Questions 1 and 2 come closest, and are bugs if the owner reads SPEC.md strictly.

### What I tried
- 55,000 histories with one of a key's conclusions reversed, for seeds 0 to 999 of each level, played
  in a scratch copy to see whether they leave the same cliff. The only ones that did had a layer settle
  after a fault or a tilt. That's questions 1 and 2, and the steps that the owner has already ruled on.
- 49,602 cliffs, a tenth of them with seeds of up to 64 bits, against their hidden histories. Each right
  answer was the true order, and each rock's letter was on that rock. No two histories were the same,
  letters said nothing about age, and no number covered a letter, a ring or the heading.
- Every either-order pair on those cliffs that touches. Each was two dikes side by side, a dike and a
  layer that a fault had brought together, or a layer that meets a fault at just one point.
- The longest lines of those keys, measured in a browser. All fit the page.
- 3,000 codes in two older builds. The pictures and legends are as at 3bc62a3, and the whole sheets and
  printed keys are as at d7cee77, before `--given`.
- 12,000 class files, with shuffled columns, line breaks in cells and a quarter of them damaged, against
  a reader written from NOTES.md. It agreed on each name, refusal and bad row's number.
- A class of 150 with a hard cliff each (14 seconds), odd spellings of codes, dashes among `mark`'s
  arguments, folders with `..` or odd names, and a link in place of a sheet or a key.

### For the owner to decide
1. **May a student suppose that a layer settled against a fault's scarp?** On medium-57, mudstone F
   lies only on the low side of fault M. Letting M slip before F settles leaves exactly the same rock,
   yet `mark medium-57 HJKAEIBCLGMFD` is refused: "Fault M cuts mudstone F." A dike has to show on both
   sides to count as cut, but a layer doesn't. That's so on 15 easy, 80 medium and 112 hard cliffs of
   each 1,000. I don't call it a bug, since the fault's heavy line runs along F's edge, and a textbook
   would read that as a cut. But no ground rule says that layers never settle against a scarp.
2. **Is a dipping base enough to show that a layer was tilted?** On easy-17, sandstone D is a wedge on
   the low side of tilted siltstone B, and its top has eroded. Letting it settle level after tilting C
   leaves exactly the same contacts, yet `mark easy-17 IEBCDGFAH` is refused: "The base of sandstone D
   dips just as siltstone B does." Its base is B's top, which dips either way. Only the turn of D's
   pattern tells them apart, which neither the sheet nor the key mentions, and I can't see it in
   sandstone's dots. 2,046 of the 3,000 cliffs have such a layer, and on 164 it's sandstone.
3. **Should a contact that's in line on both sides of a dike date a fault?** README.md says that it
   doesn't. On medium-494870, fault J ends at dike A, below erosion surface B, and the layers above
   have no step. Yet `GKHDEBLICFJA`, with J after all of them, is accepted. About 1 in 130 hard cliffs
   and 1 in 1,300 medium ones leave a fault open against a contact that's in line across its path.
4. **Should the sheet's last ground rule allow for a second fault?** On medium-85, fault D has split
   fault B, and the top of F runs unbroken across the path of B's lower piece (68 m across, 36 m up).
   A student who follows that piece puts B before F, and is refused. The key is right, since B's upper
   piece cuts F. About 1 in 15 medium and hard cliffs have such a piece.
5. **Should `grade` warn when an answer seems to be for another cliff?** Every seed is a cliff, so a
   mistyped code is graded, and so is one that a spreadsheet counted up as it was filled down. The right
   answer to easy-17 gets 56 percent under easy-19, with nothing in `unknown`.
6. **Should `grade` read text that was pasted, or saved with semicolons?** An en dash, a no-break space
   or a line break between one answer's letters stops the whole class, though the cell looks right.
   A file headed `name;code;answer` gets just "the name column is missing".

### Left over from the last review
Both cliffs that test/pictures.py rejects are the script's own misreadings. On hard-115643, a fault ends
at the wall that two dikes share, and the script takes both to have cut it off. On hard-337648, a stroke
about a millimeter long makes it split fault L in two.
