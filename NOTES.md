# Notes

## Open questions about the spec
- **Should the sheet's fifth rule be worded more exactly?** Rule 14 only holds if it's read in the
  natural way. Layers that "cross it unbroken" have to include those that stay in line behind a dike
  or across the canyon (medium-494870). Layers that are "stepped across its path" have to leave out
  those that a second fault stepped in the same gap (medium-128). The owner gave the words to add to
  the sheet, so that rule's are unchanged.

## Rules that must always hold
1. The key never claims an order that the visible rock doesn't support. It gives its one right answer
   as one of those that are accepted, and doesn't say that it's the true order.
2. Events that could have happened in either order are accepted both ways.
3. A layer that has eroded away completely is never asked about.
4. Each conclusion in the key cites a contact that I can find on the picture.
5. What really happened is always accepted, and an answer that contradicts a contact never is.
   That includes a contact that's plainly stepped, unbroken or in line across a fault's path. But
   where a second fault is in the way, or the piece of the fault has no letter, the order stays
   open. A student isn't marked wrong for missing a longer argument.
6. The code on a sheet always brings back that same cliff, with the same letters and rocks, and its
   key. Every answer keeps its mark and its score, unless the owner changes the rule behind them.
7. The key's one right answer is the order in which the lettered events really happened.
8. What really happened has no say in the conclusions, the either-order list, the letters given on
   a sheet, the marking or the scores. Only the visible rock does.
9. An answer gets full marks from `grade` exactly when `mark` accepts it.
10. No student loses more events than the rock requires, so moving one letter of an accepted answer
    costs one point at most.
11. Swapping two neighboring letters that could have happened in either order never changes a score.
12. A letter is only printed in a box if every accepted answer has it in that box. The last two boxes
    are always empty.
13. The key's "Given on the sheet" line shows exactly what the sheet's boxes show.
14. Every ground rule that's printed on the sheet is true of every cliff, and the key assumes nothing
    else.

## Other rules
- Faults and dikes form at any angle, so a lean alone never dates one against a tilt.
- The erosion of today's ground isn't an event. Buried erosion surfaces are.
- `mark` gives no partial credit. Only `grade` does.
- Letters and kinds of rock are dealt at random, and say nothing about age.
- A contact is plain if it has 0.7 m of clear picture around it (a circle about 3 mm across in
  print), and the rocks and lines that it orders carry their letters. Where one line is cut off
  by another, only a letter or the edge of the rock is in the way, so other lines may meet there too.
- No puzzle has a fault that's wholly hidden. A path is only followed from a piece with a letter.
- Another fault could account for a step if its line passes between the two pieces of the contact,
  unless it's known to be older than the upper layer. Which way it slipped isn't considered.
- Another fault could have moved a path if its line meets the path between the fault's end and the
  contact, unless it's known to be the older fault, or erosion cuts it off before they meet.
- A contact that's in line doesn't date a fault if another fault's line passes between the nearest
  plain places, unless that fault is known to be older than the upper layer. The same goes for one
  that doesn't show beyond where the first could have moved it, since it might pass between them.
- The key only says "stays in line" for an order that no other kind of contact gives.
- A step's rings are at the nearest places with ample room, which in a thin layer may be far from
  the path, and at different heights if they can be. An in-line contact's are at the nearest too.
- A number on the key's picture never covers a letter, a ring or another number. In a crowd it may
  sit on the frame's line, or have a longer leader.
- A dike or a fault only counts as cut by a fault if it shows on both sides of it. The same goes for
  a dike that's cut by a dike.
- The layers, erosion surfaces and tilts of a puzzle always have just one order. Only faults and
  dikes can have a choice of places.
- A tilt has no letter on the picture. The legend names it by a layer that it was the first to tip.
- Faults and dikes that cross do so at 25° or more. Two dikes may touch side by side, and their
  shared wall orders neither.
- The key leaves out a conclusion that follows from its others.
- Each either-order pair can go both ways, but an answer still has to keep every conclusion.
- An answer's letters may be in either case, with spaces, tabs, commas, semicolons or dashes between.
- `new` makes its folder, replaces the files of the same code, and picks a random seed below a
  million, so that it's short to type.
- The N of `--given` goes by its value, so 03 and +3 both save files that are named with `given-3`.
- A change to how cliffs are invented, labeled or judged changes what old codes mean. So paths
  have no say in whether a cliff is fair.
- In a class's file, blank rows above the heading are ignored like any others, and still count in row
  numbers. A row is blank if all of its cells are, however many it has. One with only an ignored
  column filled in is bad, since its name is blank.
- The spaces that are ignored around a cell include tabs, line breaks and no-break spaces. Spaces and
  tabs may also stand outside its quotes.
- A quote inside an unquoted cell is broken CSV, and so is a CR with no LF outside quotes. Bad rows
  above the break are reported with it, and nothing below it is read.
- `A B S E N T`, with anything between its letters, is an answer and not an absence. An absent student's
  code isn't printed, and doesn't give its cliff a place in `--missed`.
- A bad row gets one line, with the first reason that applies: its cells, name, answer, then code.
