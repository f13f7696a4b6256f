# Read the Canyon Wall

`canyon` makes geology puzzles for an earth science teacher's exams, and grades the answers. Each
sheet shows a new cliff with layers, tilts, erosion, faults and dikes, and asks for the order of its
lettered events. The key only concludes what a student could see, and cites the contact behind each
conclusion. Events that could have happened in either order are accepted both ways.

The reasoning from a cliff's contacts to its key, marks and scores is [proved](#whats-proved). Finding
those contacts on the picture is [only tested](#whats-only-tested), and so is drawing it.

## One exam, from start to finish
**1. Build the program,** in this folder.

```sh
stet build -o tmp/canyon && PATH="$PWD/tmp:$PATH"
```

**2. Make a sheet and its key.** Leave out `--seed` to get a new cliff each time.

```sh
canyon new exam --level easy --seed 1
```
```text
Saved easy-1.svg and easy-1-key.svg
```

Open the two files in exam/ with a browser, and print them. The patterns don't depend on color. The
sheet carries its code, easy-1, which is all that the other commands need.

**3. Type in the class's answers.** You can save them from a spreadsheet as CSV, or make the file like
this. Seat 3 was absent.

```sh
cat > exam/class.csv <<END
name,code,answer
Seat 1,easy-1,DCGAHFBIE
Seat 2,easy-1,CDGAHFBEI
Seat 3,,
END
```

**4. Grade the class.** Each event is worth one point.

```sh
canyon grade exam/class.csv
```
```text
name,code,score,out_of,percent,lost,against,unknown
Seat 1,easy-1,9,9,100,,,
Seat 2,easy-1,7,9,78,C E,1 9,
Seat 3,,,,,,,
```

Seat 2 went `against` the key's conclusions 1 and 9, and `lost` the points for events C and E.

**5. See what to teach again.** This counts the students who went against each conclusion, for each
cliff, with the most missed first. Absent students aren't counted.

```sh
canyon grade exam/class.csv --missed
```
```text
Cliff easy-1: 1 of 2 accepted
  1 against 1. D before C. Chalk C rests on dolostone D (62 m across, 3 m up).
  1 against 9. I before E. Shale E rests on breccia I (24 m across, 38 m up).
```

## The fine points

### Other commands, and the levels
```sh
canyon sheet easy-1                   # This prints the sheet's SVG again.
canyon key easy-1                     # This prints its key as text.
canyon mark easy-1 D C G F A H B I E  # This answer is accepted.
canyon mark easy-1 DCFGAHBIE          # This one isn't, since dike F cuts sandstone G.
```

`mark` accepts one answer or says why not, and only `grade` gives partial credit. The key's "One right
answer" is the order in which the events really happened. That order has no say in the rest of the
key, the letters given on a sheet, the marking or the scores.

| Level | Events | Faults and dikes | Buried erosion surfaces | Tilts |
|-|-|-|-|-|
| easy | 7 to 9 | 1 | 1 | 0 or 1 |
| medium (the default) | 11 to 13 | 3 | 1 | 0 or 1 |
| hard | 15 to 18 | 4 | 2 | 1 or 2 |

The program exits with 1 if `mark` doesn't accept an answer, 2 for a bad command line or a class's file
that can't be graded, and 3 if it can't write.

### Giving a head start
With `--given N`, a sheet has up to N of its answer boxes filled in, from the oldest end. Nothing else
on it changes, not even its code. N is from 0 to 99, and 0 is the same as leaving the option out.

```sh
canyon new exam --level easy --seed 1 --given 3
canyon sheet easy-1 --given 3
canyon key easy-1 --given 3
```

The first of those saves exam/easy-1-given-3.svg and exam/easy-1-given-3-key.svg, and leaves the
ordinary two files alone. The key, printed or saved, gets a line that shows every box:

```text
Given on the sheet: D C G _ _ _ _ _ _
```

The last two boxes always stay empty. The letters also stop at the first box that more than one event
could fill, since printing one there would shut out a right answer. Box 4 of easy-1 may hold A or F,
so that sheet never gets more than three.

`mark` and `grade` don't take the option. **Type the whole row, printed letters included.** Those earn
points like any others.

### The class's file
The file is UTF-8 CSV, with the columns `name`, `code` and `answer` in any order and case. Other
columns, blank rows and spaces around a cell are ignored. Rows may have different codes, or the same
name. A name with neither code nor answer is an absent student. So is one whose answer is just the word
`absent`, in any case, with or without a code. A blank answer beside a code scores 0.

A row is bad if it has the wrong number of cells, a blank name, an answer that `mark` can't read, a bad
code (even beside `absent`), or any other answer with no code. Each is reported by its number in the
spreadsheet, and nobody is graded until they're mended.

### How an answer is scored
An answer gets full marks exactly when `mark` accepts it. Otherwise these rules apply.
- An event that's left out, or listed more than once, is `lost`.
- Of the others, as few as possible are lost, so that no two that remain are against the key's order.
  That includes two that a chain of conclusions joins, even through lost events.
- If there's a choice, it's the one whose sorted list of lost letters comes first in the alphabet.
- A letter that the cliff doesn't have is `unknown`. It's passed over, but limits the score to one
  below full marks.

In the example, Seat 2 reverses D before C, and I before E. One event of each pair has to go, and the
alphabet picks C and E. The other seven are in order, so that's 7 of 9, or 78 percent. Halves are
rounded up. The `against` column only has conclusions whose two letters are each listed once.

### Faults that stop short of a layer
A fault's path is its line, carried straight on upward from where it ends. Dikes have no paths. A
contact where one layer rests on another, with no erosion surface between, dates the fault in three
ways.
- If it shows on both sides of the path and is out of line, both layers are older than the fault.
  The key rings a place on each side (see easy-112), and gives their heights. If the contact dips,
  it also says which side is lower, allowing for that (see hard-412).
- If it runs unbroken across the path, both layers are younger. The key rings the crossing (see
  medium-132).
- If it shows on both sides and is in line, both layers are younger too, whatever hides or crowds the
  crossing. The key rings a place on each side, and says where the contact's line meets the path
  (see medium-494870).

The sheet's fifth ground rule says that a fault is younger than layers that are stepped across its
path, and older than layers that cross it unbroken. Layers that "cross it unbroken" include those that
stay in line behind a dike or across the canyon (see medium-494870). Layers that are "stepped across
its path" leave out those that a second fault stepped in the same gap (see medium-128).

Each ringed place needs 0.7 m of clear picture around it, as any plain contact does, but the pieces
of layer there needn't carry letters. Where the evidence falls short, **the order stays open**, and
both ways are accepted. That's so if there's less room, if the contact shows on just one side, if
another fault could have moved the path or made a step between the two places, or if the path is that
of a piece of the fault with no letter.

## Limits
- **Anyone who has the program can get the key** from the code on a sheet, and that includes a student.
- **Shuffled letters earn about 40 to 50 percent,** since some fall in order by chance. The average is
  about 47 on easy cliffs, 43 on medium and 38 on hard. A head start raises that, since the printed
  letters earn points. Allow for both when you turn scores into grades.
- **`--given N` may fill fewer than N boxes,** with no warning. The files are still named for N, so look
  at the key's "Given on the sheet" line. About a third of easy and medium cliffs, and about 70 percent
  of hard ones, stop at three letters or fewer.
- A student isn't marked wrong for missing a longer argument, so `mark` accepts a few answers that a
  closer look would rule out. On medium-55215, two faults pass through the step in chert F. At least
  one of them came after F, yet an answer that puts both before it is accepted.
- An unbroken erosion surface doesn't date a fault that stops short of it (see hard-306926).
- `grade` can't notice another cliff's code. Every seed is a cliff, so a mistyped one is graded.
- `grade` prints a name like `=1+1` as given, and a spreadsheet may take that for a formula.
- `grade` refuses semicolon files, and unusual dashes or spaces between letters, such as an en dash
  or a no-break space.

## What's proved
The proofs cover the reasoning, from a list of contacts to conclusions, marks and scores. **Finding
those contacts on the picture is only tested,** and so is reading what you type, and wording and
drawing what's printed. The proofs also rely on the contacts fitting what really happened, which is
checked on every run.

**About the key**
- It only cites contacts that were found, and that were measured as plain to see.
- Its conclusions allow exactly the orders that all of those plain contacts allow, cited or not.
- An answer is accepted exactly when it lists each event once, has no other letter, and reverses no
  conclusion. So every order that those contacts allow is accepted.
- No accepted answer goes against a chain of conclusions, as C before A goes against "A before B" and
  "B before C".
- The reason for a refusal is true: that letter is unknown, left out or repeated, or those are all of
  the conclusions that the answer reverses.
- A pair is on the either-order list exactly when one accepted answer has it one way around, and
  another has it the other way.
- The one right answer has the letters in the order of the times recorded for their events. The check
  on every run is what ensures that it's accepted.

**About a head start**
- Every accepted answer begins with the given letters, in the same order.
- There are at most N letters, and none is for the last two boxes.
- They only stop sooner than that at a box on which the accepted answers don't all agree.

**About scores**
- An answer gets full marks exactly when `mark` accepts it.
- The events that aren't lost are each listed once, and no two are against a chain of conclusions.
- As few events as possible are lost. In a tie, the lost letters are those that come first in the
  alphabet.
- Each lost event costs a point. Unknown letters cost one point in all, and only if no event is lost.
- Moving one letter of an accepted answer costs one point at most.
- In any answer, swapping two neighboring letters that may come in either order leaves the points the
  same.
- A conclusion is in `against` exactly when its letters are each listed once, the wrong way around.
- A letter is in `unknown` exactly when the answer has it and the cliff doesn't.
- The percent is the nearest whole one, with halves rounded up.

**About eroded layers**
- If an erosion cuts at least as deep as all that's left of a layer, that layer gets no letter,
  whatever happens afterward. That each event puts the rock in the right place is only tested.
- Each layer that has a letter, or that a tilt is named by, has a piece inside the picture's frame.
- Every piece of rock has some area, even where a cut runs exactly along a contact. That enough of a
  layer shows to carry its letter is checked on every run.

**About codes**
- A puzzle carries the code that it was made from, and nothing else goes into it, such as the time or
  a file. That a code keeps its cliff in another build of the program is only tested.

## What's checked on every run
- No contact on the chosen cliff was read in a way that goes against its true history. If one was,
  the command stops without making a sheet or a key.
- Each event but a tilt has its letter on the picture, and no order hangs on a faint contact. A cliff
  that fails this is passed over. A faint step or crossing on a fault's path only leaves its order
  open.

## What's only tested
- **Making and reading a cliff is only tested.** That covers where the polygons go, finding and
  measuring the contacts, following faults' paths, and that a fair cliff is always found. The tests
  compare those with slow models, such as one that follows single points back through the history.
- **What's drawn and printed is only tested.** Scripts read about 260 saved sheets back from their SVG,
  and check each sentence of the key against the picture. They also work each sheet without its key,
  by the program's own rules, so they wouldn't find an order that takes a longer argument. Other tests
  check the one right answer, the given letters, and that the key's numbers cover no letter or ring.
- **The sheet's ground rules are only tested.** Each one that the key rests on has to be printed, and
  those about dips, a layer alongside a fault and a shifted path are checked against the cliffs.
- **The commands are only tested.** That covers reading options, answers and a class's file, passing
  the right cliff to the proved parts, saving the files, and printing the scores and `--missed`. A
  thousand answers on ten hard cliffs have to be graded in under five seconds, and take about one.
- **That codes keep their cliffs is only tested.** The tests pin 500 sheets and keys of each level, and
  cliffs that sit right at a measured limit. They could miss another change that only touches one cliff
  in a thousand.

## The code
In src/, `invent` makes a history, `history` applies it to `geometry`'s exact polygons, and `face`
keeps what's in view. `traces` follows its lines, `labels` places its letters, and `view` measures the
result. `contacts` reads `clues` from that, and `draft` judges whether they make a fair question.
`puzzle` takes the first cliff that does, and `rocks` deals its kinds of rock. **An edit to any of those,
or to what `draft` imports, can change the cliff that a printed code gets.**

Only then does `fault_paths` add its clues. `order` and `marking` reason from the clues, and `picture`,
`sheet`, `key` and `key_page` present the puzzle. For a class, `roster` reads the file, `scoring` scores
an answer, and `grades` words the results. NOTES.md has the rules that a change has to keep.

The claims are beside the code, and src/proofs/ has their longer lemmas. Each module's tests are beside
it too, each command's are in src/commands/, and the scripts in test/ try the built program. To check
everything, run `stet prove --thorough`, and then `stet test --thorough --scripts`.
