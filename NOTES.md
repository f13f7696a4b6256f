# Notes

## Rules that must always hold
1. The key never claims an order that the visible rock doesn't support, and each conclusion cites a
   contact that can be found on the picture. What really happened is always accepted, and is the key's
   one right answer, though the key doesn't call it the true order. It has no say in the conclusions,
   the either-order list, the letters given on a sheet, the marking or the scores.
2. Events that could have happened in either order are accepted both ways, and swapping two such
   neighbors in an answer never changes its score.
3. An answer that contradicts a contact is never accepted. That includes a contact that's plainly
   stepped, unbroken or in line across a fault's path. But a student isn't marked wrong for missing a
   longer argument, so the order stays open where a second fault is in the way, or where the piece of
   the fault has no letter.
4. A layer that has eroded away completely is never asked about.
5. Every ground rule that's printed on the sheet is true of every cliff, with the fifth read as
   README.md says, and the key assumes nothing else.
6. The code on a sheet always brings back the same cliff, with the same letters and rocks, and its key.
   So how cliffs are invented, labeled and judged fair can't change, and faults' paths have no say in
   which cliff a code gets.
7. An answer gets full marks from `grade` exactly when `mark` accepts it. No student loses more events
   than the rock requires, so moving one letter of an accepted answer costs one point at most.
8. A letter is only printed in a box if every accepted answer has it there, and the last two boxes are
   always empty. The key's "Given on the sheet" line shows exactly what the boxes show.

## Other rules

### Cliffs
- Letters and kinds of rock are dealt at random, and say nothing about age.
- The erosion of today's ground isn't an event. Buried erosion surfaces are.
- A tilt has no letter on the picture. The legend names it by a layer that it was the first to tip.
- The layers, erosion surfaces and tilts of a puzzle always have just one order. Only faults and
  dikes can have a choice of places.
- Faults and dikes form at any angle, so a lean alone never dates one against a tilt. Those that cross
  do so at 25° or more.
- No puzzle has a fault that's wholly hidden.

### Contacts
- A contact is plain if it has 0.7 m of clear picture around it (a circle about 3 mm across in
  print), and the rocks and lines that it orders carry their letters. Where one line is cut off
  by another, only a letter or the edge of the rock is in the way, so other lines may meet there too.
- A dike or a fault only counts as cut by a fault if it shows on both sides of it. The same goes for
  a dike that's cut by a dike.
- Two dikes may touch side by side, and their shared wall orders neither.
- Another fault could have moved a path if its line meets the path between the fault's end and the
  contact, unless it's known to be the older fault, or erosion cuts it off before they meet.
- Another fault could have made a step if its line passes between the two pieces of a stepped contact,
  or between the nearest plain places on one that's in line, unless it's known to be older than the
  upper layer. Which way it slipped isn't considered. On a contact that's in line, that also goes for
  a fault that doesn't show beyond where the first could have moved it.

### The key
- The key leaves out a conclusion that follows from its others, and only says "stays in line" for an
  order that no other kind of contact gives.
- Each either-order pair can go both ways, but an answer still has to keep every conclusion.
- The rings on each side of a path are at the nearest places with ample room, which in a thin layer
  may be far from the path. A step's are at different heights if they can be.
- A number on the key's picture never covers a letter, a ring or another number. In a crowd it may
  sit on the frame's line, or have a longer leader.

### Commands
- An answer's letters may be in either case, with spaces, tabs, commas, semicolons or dashes between.
- `new` makes its folder, replaces the files of the same code, and picks a random seed below a
  million, so that it's short to type.
- The N of `--given` goes by its value, so 03 and +3 both save files that are named with `given-3`.

### A class's file
- Blank rows above the heading are ignored like any others, and still count in row numbers. A row is
  blank if all of its cells are, however many it has. One with only an ignored column filled in is
  bad, since its name is blank.
- The spaces that are ignored around a cell include tabs, line breaks and no-break spaces. Spaces and
  tabs may also stand outside its quotes.
- A quote inside an unquoted cell is broken CSV, and so is a CR with no LF outside quotes. Bad rows
  above the break are reported with it, and nothing below it is read.
- `A B S E N T`, with anything between its letters, is an answer and not an absence. An absent
  student's code isn't printed, and doesn't give its cliff a place in `--missed`.
- A bad row gets one line, with the first reason that applies: its cells, name, answer, then code.
