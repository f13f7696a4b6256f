import ./puzzle { Code }

// This was checked by eye against its picture. If it changes, codes on printed sheets have changed
// their meaning.
test "the key to easy-1" {
  expect text(Invention(Code { level: :easy, seed: 1 })) == """
    Key to cliff easy-1

    One right answer, oldest first
      D C G A H F B I E
      Any order that keeps all of the numbered conclusions is right.

    Either order is right
      Gypsum A may come before or after: dike F.
      Dike F may come before or after: tilting H.

    What the contacts show
       1. D before C. Chalk C rests on dolostone D (62 m across, 3 m up).
       2. C before G. Sandstone G rests on chalk C (40 m across, 11 m up).
       3. G before A. Gypsum A rests on sandstone G (10 m across, 21 m up).
       4. G before F. Dike F cuts sandstone G (63 m across, 22 m up).
       5. A before H. The base of gypsum A is no longer level (10 m across, 21 m up).
       6. F before B. Erosion surface B cuts dike F (63 m across, 25 m up).
       7. H before B. Erosion surface B cuts tilted sandstone G, and breccia I above it lacks that dip
          (37 m across, 27 m up).
       8. B before I. Breccia I rests on erosion surface B (37 m across, 27 m up).
       9. I before E. Shale E rests on breccia I (24 m across, 38 m up).

    """
}

test "a key cites faults that are cut off, and layers that dip alike" {
  key = text(Invention(Code { level: :hard, seed: 2 }))
  expect key.contains("F before P. Fault F is cut off by erosion surface P (56 m across, 34 m up).")
  expect key.contains("N before O. The base of mudstone N dips just as rock salt I does")
  expect key.contains("Fault F may come before or after: tilting D, dike L.")
}

test "the key to easy-112 dates its fault by a step across the side canyon" {
  expect text(Invention(Code { level: :easy, seed: 112 })) == """
    Key to cliff easy-112

    One right answer, oldest first
      A B E G D I H C F
      Any order that keeps all of the numbered conclusions is right.

    Either order is right
      None: the rock settles every pair.

    What the contacts show
       1. A before B. Dolostone B rests on chalk A (12 m across, 7 m up).
       2. B before E. Sandstone E rests on dolostone B (68 m across, 13 m up).
       3. E before G. Breccia G rests on sandstone E (72 m across, 27 m up).
       4. G before D. The base of breccia G dips just as chalk A does (72 m across, 27 m up).
       5. D before I. Erosion surface I cuts tilted sandstone E, and shale H above it lacks that dip (19
          m across, 30 m up).
       6. I before H. Shale H rests on erosion surface I (19 m across, 30 m up).
       7. H before C. Dune sandstone C rests on shale H (19 m across, 38 m up).
       8. C before F. The base of dune sandstone C is stepped across fault F (38 m up on the left, 41 m
          up on the right).

    """
}

fn key_to(code: Str) -> Text { text(Invention(Code.read(code) else panic("not a code"))) }

test "a step counts though the path of a fault that's older than its layers passes through it" {
  expect key_to("medium-128").contains("G before F. The base of gypsum G is stepped across fault F")
}

test "a step counts though just a short stretch of it is clear" {
  expect key_to("medium-302").contains("G before H. The base of mudstone G is stepped")
}

test "a tilted contact can be stepped where a dike hides the fault" {
  expect key_to("hard-741")
    .words()
    .list()
    .join(" ")
    .contains("mudstone P is stepped across fault C (17 m up on the left, 16 m up on the right)")
}

test "a step with two faults in it is left open" {
  expect key_to("medium-54").contains("Breccia I may come before or after: fault A.")
}

test "a path can't be moved by a fault that erosion cut off beneath it, but can by one that it meets" {
  expect key_to("hard-1297").contains("B before A. The top of shale A runs unbroken")
  expect not key_to("hard-2818").contains("unbroken")
}

test "the right answer doesn't put both faults before a layer that one of them has stepped" {
  expect key_to("medium-55215").lines()[3] == "  G H J L I C D M K B F A E"
}

test "the right answer doesn't go against a step that's too faint to count" {
  expect key_to("medium-340").lines()[3] == "  A H B G K D E L C F M I J"
}
