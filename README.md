# Read the Canyon Wall

`canyon` makes geology puzzles for exams. It invents a history of layers, tilts, erosion, faults and
dikes, and draws the cliff that's left. Then it reads the order of events back from the picture
alone, so the key only says what a student could see, and cites the contact for each conclusion.

    stet build -o tmp/canyon && PATH="$PWD/tmp:$PATH"

    canyon new exam                         # saves a random sheet and its key in exam/, as SVG
    canyon new exam --level easy --seed 1   # saves exam/easy-1.svg and exam/easy-1-key.svg

Print them from a browser. The patterns don't depend on color. The code on a sheet, such as easy-1,
is all that the other commands need:

    canyon sheet easy-1                     # prints that sheet's SVG again
    canyon key easy-1                       # prints its key as text
    canyon mark easy-1 D C G F A H B I E    # Accepted.
    canyon mark easy-1 DCFGAHBIE            # Not accepted. It goes against: 4. G before F. Dike F cuts…

| Level | Events | Faults and dikes | Buried erosion surfaces | Tilts |
|-|-|-|-|-|
| easy | 7 to 9 | 1 | 1 | 0 or 1 |
| medium (the default) | 11 to 13 | 3 | 1 | 0 or 1 |
| hard | 15 to 18 | 4 | 2 | 1 or 2 |

It exits with 1 if an answer isn't accepted, 2 for a bad command line, and 3 if it can't write.

## Faults that stop short of a layer
A fault's path is its line, carried straight on upward from where it ends. A contact where one layer
rests on another, with no erosion surface between, dates the fault in two ways:
- If it shows on both sides of the path and is out of line, both layers are older than the fault.
  The key rings a place on each side (see easy-112).
- If it runs unbroken across the path, both layers are younger. The key rings the crossing (see
  medium-132).

Each ringed place needs 0.7 m of clear picture around it, as any plain contact does, but the pieces
of layer there needn't carry letters. Where the evidence falls short, **the order stays open**, and
both ways are accepted. That's so if there's less room, if the contact shows on just one side, if
it's in line but a dike or the canyon interrupts it at the path, or if another fault could have made
the step or moved the path. Dikes have no paths.

## What's proved
These take the contacts that were read from the face as given.
- The key only cites contacts that were found, and that were measured as plain to see.
- Its conclusions allow exactly the histories that all of the plain contacts allow.
- One event is taken to precede another only if it does in every such history. Otherwise, if any
  history fits, one has them the other way around.
- An answer is accepted exactly when it lists each event once and reverses no conclusion. So every
  order in which the events could have happened is accepted.

## What's checked on every run
- No contact on the chosen cliff was read in a way that goes against its true history.
- Each event but a tilt has its letter on the picture, and no order hangs on a faint contact. A cliff
  that fails this is passed over. A faint step or crossing on a fault's path only leaves its order
  open.

## What's only tested
- The polygons, against a model that follows single points back through the history.
- Finding and measuring the contacts, and that a layer which has eroded away gets no letter.
- Finding steps and unbroken contacts on faults' paths, and ruling out other faults. A test walks
  along each contact by itself, to see that the key misses none.
- The drawing, and the key's words, with its sample answer and its list of either-order pairs. A
  script checks the key's conclusions against the shapes in the saved SVG.
- Reading an answer's letters, and that the commands pass the right cliff to the proved parts.
- That a fair cliff is always found, and that a code always gives the same one.

## The code
In src/, `invent` makes a history, `history` applies it to `geometry`'s exact polygons, and `face`
keeps what's in view. `traces`, `labels` and `clues` read the face, and `order` and `marking` reason
from the clues. `puzzle` picks a fair cliff, which `picture`, `sheet`, `key` and `key_page` present.
