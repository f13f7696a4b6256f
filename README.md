# Read the Canyon Wall

`canyon` makes geology puzzles for exams. It invents a history of layers, tilts, erosion, faults and
dikes, and draws the cliff that's left. Then it reads the order of events back from the picture
alone, so the key only concludes what a student could see, and cites the contact for each conclusion.
The key's "One right answer" is the order in which the events really happened. That order has no say
in the rest of the key, or in the marking.

    stet build -o tmp/canyon && PATH="$PWD/tmp:$PATH"

    canyon new exam                         # saves a random sheet and its key in exam/, as SVG
    canyon new exam --level easy --seed 1   # saves exam/easy-1.svg and exam/easy-1-key.svg

Print them from a browser. The patterns don't depend on color. The code on a sheet, such as easy-1,
is all that the other commands need:

    canyon sheet easy-1                     # prints that sheet's SVG again
    canyon key easy-1                       # prints its key as text
    canyon mark easy-1 D C G F A H B I E    # Accepted.
    canyon mark easy-1 DCFGAHBIE            # Not accepted. It goes against: 4. G before F. Dike F cuts…

**Anyone who has the program can get the key** from the code on a sheet, and that includes a student.

| Level | Events | Faults and dikes | Buried erosion surfaces | Tilts |
|-|-|-|-|-|
| easy | 7 to 9 | 1 | 1 | 0 or 1 |
| medium (the default) | 11 to 13 | 3 | 1 | 0 or 1 |
| hard | 15 to 18 | 4 | 2 | 1 or 2 |

It exits with 1 if an answer isn't accepted, 2 for a bad command line, and 3 if it can't write.

## Faults that stop short of a layer
A fault's path is its line, carried straight on upward from where it ends. A contact where one layer
rests on another, with no erosion surface between, dates the fault in two ways:
- If it shows on both sides of the path and is out of line, both layers are older than the fault.
  The key rings a place on each side (see easy-112).
- If it runs unbroken across the path, both layers are younger. The key rings the crossing (see
  medium-132).

Each ringed place needs 0.7 m of clear picture around it, as any plain contact does, but the pieces
of layer there needn't carry letters. Where the evidence falls short, **the order stays open**, and
both ways are accepted. That's so if there's less room, if the contact shows on just one side, if
it's in line but a dike or the canyon interrupts it at the path, if another fault could have made
the step or moved the path, or if the path is that of a piece of the fault with no letter. Dikes have
no paths.

**A student isn't marked wrong for missing a longer argument,** so `mark` accepts a few answers that a
closer look would rule out. On medium-55215, two faults pass through the step in chert F. At least one
of them came after F, yet an answer that puts both before it is accepted.

## What's proved
**About the key.** These take the contacts that were read from the face, and the true time of each
letter's event, as given. They stop at the letters and pairs that the key is worded from.
- The key only cites contacts that were found, and that were measured as plain to see.
- Its conclusions allow exactly the histories that all of the plain contacts allow.
- One event is taken to precede another only if it does in every such history. Otherwise, if any
  history fits, one has them the other way around.
- An answer is accepted exactly when it lists each event once and reverses no conclusion. So every
  order in which the events could have happened is accepted, and none is that reverses two events
  which a chain of conclusions joins.
- The reason for a refusal is true: that letter is unknown, left out or repeated, or those are all of
  the conclusions that the answer reverses.
- A pair is on the either-order list exactly when one accepted answer has it one way around, and
  another has it the other way.
- The one right answer is accepted, and has the letters in the order of their events' true times.

The last two need conclusions that fit the true history, which the first check below ensures.

**About eroded layers.** These take the polygons to be where the history put them, and stop at the
face that the sheet is drawn from.
- If an erosion cuts at least as deep as all that's left of a layer, that layer gets no letter,
  whatever happens afterward.
- Each layer that has a letter, or that a tilt is named by, has a polygon inside the picture's frame.
- Every polygon has some area, even where a cut runs exactly along a contact.

**About codes.** A puzzle carries the code that it was made from, and nothing else goes into it, such
as the time or a file. That's true of any one build. That two builds agree is only tested.

## What's checked on every run
- No contact on the chosen cliff was read in a way that goes against its true history. If one was,
  the command stops without making a sheet or a key.
- Each event but a tilt has its letter on the picture, and no order hangs on a faint contact. A cliff
  that fails this is passed over. A faint step or crossing on a fault's path only leaves its order
  open.

## What's only tested
- Where the polygons go, against a model that follows single points back through the history.
- Finding and measuring the contacts.
- Finding steps and unbroken contacts on faults' paths, and ruling out other faults. A test walks
  along each contact by itself, to see that the key misses none where no second fault interferes.
- The drawing, the legend and the key's words. test/pictures.py reads about 260 saved sheets back
  from their SVG, and checks each key against its picture in two ways:
  - Each ring shows what its sentence says: which event covers or cuts which, the dips behind a tilt,
    or a contact that's out of line or unbroken, with no other fault to account for it.
  - It works the sheet without the key, and has to find no order for any either-order pair. It
    follows the same rules as the program, so it wouldn't find one that takes a longer argument.
- That the printed key and the saved one both show the true order as their one right answer.
- That the numbers on a key's picture cover no letter, ring or other number.
- Reading an answer's letters, and that the commands pass the right cliff to the proved parts.
- That a fair cliff is always found.
- That codes keep their meaning. test/codes.sh pins 500 sheets and keys of each level, from all over
  the seeds that `new` picks, and 63 sheets with small seeds. It would miss a change to one in a
  hundred of a level's cliffs about once in 150 tries, but one in a thousand more often than not. So
  src/codes.tests also pins codes that get another cliff if a measured limit, such as the room for a
  letter or the angle between two cuts, moves up or down by half a percent. The limits that hardly
  any cliff comes near are tested from both sides on lines that are placed by hand.

## The code
In src/, `invent` makes a history, `history` applies it to `geometry`'s exact polygons, and `face`
keeps what's in view. `traces`, `labels` and `clues` read the face, and `order` and `marking` reason
from the clues. `puzzle` picks a fair cliff, which `picture`, `sheet`, `key` and `key_page` present.
The claims are beside the code, and src/proofs/ has their longer lemmas.

In test/, cliff.py reads a sheet's SVG and orders.py works the sheet, both for pictures.py.
