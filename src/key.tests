import ./helpers { code_of }
import ./puzzle { Code }

// This was checked by eye against its picture. If it changes, codes on printed sheets have changed
// their meaning.
test "the key to easy-1" {
  expect text(Invention(Code { level: :easy, seed: 1 })) == """
    Key to cliff easy-1

    One right answer, oldest first
      D C G A H F B I E
      Any order that keeps all of the numbered conclusions is right.

    Either order is right
      Gypsum A may come before or after: dike F.
      Dike F may come before or after: tilting H.

    What the contacts show
       1. D before C. Chalk C rests on dolostone D (62 m across, 3 m up).
       2. C before G. Sandstone G rests on chalk C (40 m across, 11 m up).
       3. G before A. Gypsum A rests on sandstone G (10 m across, 21 m up).
       4. G before F. Dike F cuts sandstone G (63 m across, 22 m up).
       5. A before H. The base of gypsum A is no longer level (10 m across, 21 m up).
       6. F before B. Erosion surface B cuts dike F (63 m across, 25 m up).
       7. H before B. Erosion surface B cuts tilted sandstone G, and breccia I above it lacks that dip
          (37 m across, 27 m up).
       8. B before I. Breccia I rests on erosion surface B (37 m across, 27 m up).
       9. I before E. Shale E rests on breccia I (24 m across, 38 m up).

    """
}

test "a key cites faults that are cut off, and layers that dip alike" {
  key = text(Invention(Code { level: :hard, seed: 2 }))
  expect key.contains("F before P. Fault F is cut off by erosion surface P (56 m across, 34 m up).")
  expect key.contains("N before O. The base of mudstone N dips just as rock salt I does")
  expect key.contains("Fault F may come before or after: tilting D, dike L.")
}

test "the key to easy-112 dates its fault by a step across the side canyon" {
  expect text(Invention(Code { level: :easy, seed: 112 })) == """
    Key to cliff easy-112

    One right answer, oldest first
      A B E G D I H C F
      Any order that keeps all of the numbered conclusions is right.

    Either order is right
      None: the rock settles every pair.

    What the contacts show
       1. A before B. Dolostone B rests on chalk A (12 m across, 7 m up).
       2. B before E. Sandstone E rests on dolostone B (68 m across, 13 m up).
       3. E before G. Breccia G rests on sandstone E (72 m across, 27 m up).
       4. G before D. The base of breccia G dips just as chalk A does (72 m across, 27 m up).
       5. D before I. Erosion surface I cuts tilted sandstone E, and shale H above it lacks that dip (19
          m across, 30 m up).
       6. I before H. Shale H rests on erosion surface I (19 m across, 30 m up).
       7. H before C. Dune sandstone C rests on shale H (19 m across, 38 m up).
       8. C before F. The base of dune sandstone C is stepped across fault F (38 m up on the left, 41 m
          up on the right).

    """
}

fn key_to(code: Str) -> Text { text(Invention(code_of(code))) }

test "a step counts though the path of a fault that's older than its layers passes through it" {
  expect key_to("medium-128").contains("G before F. The base of gypsum G is stepped across fault F")
}

test "a step counts though just a short stretch of it is clear" {
  expect key_to("medium-302").contains("G before H. The base of mudstone G is stepped")
}

test "a tilted contact can be stepped where a dike hides the fault" {
  expect key_to("hard-741")
    .words()
    .list()
    .join(" ")
    .contains("mudstone P is stepped across fault C (17 m up on the left, 16 m up on the right)")
}

test "a step with two faults in it is left open" {
  expect key_to("medium-54").contains("Breccia I may come before or after: fault A.")
}

test "a path can't be moved by a fault that erosion cut off beneath it, but can by one that it meets" {
  expect key_to("hard-1297").contains("B before D. The top of limestone D stays in line")
  expect not key_to("hard-2818").contains("across the path")
}

test "the key to medium-494870 dates a fault by a contact that's in line on both sides of a dike" {
  expect key_to("medium-494870") == """
    Key to cliff medium-494870

    One right answer, oldest first
      G K H D J E B L I C F A
      Any order that keeps all of the numbered conclusions is right.

    Either order is right
      Sandstone D may come before or after: fault J.
      Fault J may come before or after: tilting E, erosion surface B.
      Dike A may come before or after: fault F.

    What the contacts show
       1. G before K. Dolostone K rests on chert G (14 m across, 8 m up).
       2. K before H. Shale H rests on dolostone K (49 m across, 17 m up).
       3. H before D. Sandstone D rests on shale H (70 m across, 26 m up).
       4. H before J. Fault J cuts shale H (25 m across, 19 m up).
       5. D before E. The base of sandstone D is no longer level (70 m across, 26 m up).
       6. E before B. Erosion surface B cuts tilted shale H, and chalk L above it lacks that dip (36 m
          across, 25 m up).
       7. J before L. The top of chalk L stays in line across the path of fault J (28 m across, 30 m
          up).
       8. B before L. Chalk L rests on erosion surface B (36 m across, 25 m up).
       9. L before I. Dune sandstone I rests on chalk L (50 m across, 30 m up).
      10. I before C. Mudstone C rests on dune sandstone I (58 m across, 40 m up).
      11. C before A. Dike A cuts mudstone C (22 m across, 41 m up).
      12. C before F. Fault F cuts mudstone C (71 m across, 41 m up).

    """
}

test "a path isn't followed from a piece of a fault that has no letter" {
  expect key_to("hard-29174").contains("""
    Fault D may come before or after: rock salt R, siltstone K, dune sandstone N, tilting I, erosion
      surface G, breccia F, gypsum Q, tilting J.
    """)
}

test "the wall that two dikes share, side by side, orders neither" {
  expect key_to("medium-403").contains("Dike G may come before or after: dike J.")
}

test "the right answer doesn't put both faults before a layer that one of them has stepped" {
  expect key_to("medium-55215") == """
    Key to cliff medium-55215

    One right answer, oldest first
      G H J L I C D M K B F A E
      Any order that keeps all of the numbered conclusions is right.

    Either order is right
      Dike D may come before or after: rock salt I, tilting C.
      Fault A may come before or after: fault E, chert F.
      Fault E may come before or after: chert F.

    What the contacts show
       1. G before H. Shale H rests on siltstone G (5 m across, 2 m up).
       2. H before J. Conglomerate J rests on shale H (16 m across, 15 m up).
       3. J before L. Gypsum L rests on conglomerate J (73 m across, 6 m up).
       4. L before D. Dike D cuts gypsum L (59 m across, 18 m up).
       5. L before I. Rock salt I rests on gypsum L (75 m across, 19 m up).
       6. I before C. The base of rock salt I dips just as siltstone G does (75 m across, 19 m up).
       7. D before M. Erosion surface M cuts dike D (60 m across, 21 m up).
       8. C before M. Erosion surface M cuts tilted conglomerate J, and breccia K above it lacks that
          dip (12 m across, 24 m up).
       9. M before K. Breccia K rests on erosion surface M (12 m across, 24 m up).
      10. K before B. Mudstone B rests on breccia K (10 m across, 34 m up).
      11. B before A. Fault A cuts mudstone B (39 m across, 35 m up).
      12. B before E. Fault E cuts mudstone B (44 m across, 33 m up).
      13. B before F. Chert F rests on mudstone B (72 m across, 38 m up).

    """
}

test "the right answer doesn't go against a step that's too faint to count" {
  expect key_to("medium-340") == """
    Key to cliff medium-340

    One right answer, oldest first
      A H B G K D E L C F M I J
      Any order that keeps all of the numbered conclusions is right.

    Either order is right
      Dike E may come before or after: breccia K, tilting D.
      Dike I may come before or after: fault J, chert M.
      Fault J may come before or after: chert M.

    What the contacts show
       1. A before H. Gypsum H rests on shale A (3 m across, 6 m up).
       2. H before B. Sandstone B rests on gypsum H (35 m across, 8 m up).
       3. B before G. Conglomerate G rests on sandstone B (44 m across, 17 m up).
       4. G before E. Dike E cuts conglomerate G (19 m across, 26 m up).
       5. G before K. Breccia K rests on conglomerate G (72 m across, 21 m up).
       6. K before D. The base of breccia K dips just as shale A does (72 m across, 21 m up).
       7. E before L. Erosion surface L cuts dike E (17 m across, 28 m up).
       8. D before L. Erosion surface L cuts tilted conglomerate G, and mudstone C above it lacks that
          dip (41 m across, 28 m up).
       9. L before C. Mudstone C rests on erosion surface L (41 m across, 28 m up).
      10. C before F. Dolostone F rests on mudstone C (22 m across, 35 m up).
      11. F before I. Dike I cuts dolostone F (10 m across, 39 m up).
      12. F before J. Fault J cuts dolostone F (58 m across, 34 m up).
      13. F before M. Chert M rests on dolostone F (70 m across, 40 m up).

    """
}

// Dike H is really older than dike F, but the rock doesn't show it.
test "the either-order list doesn't follow what really happened" {
  expect key_to("hard-14056") == """
    Key to cliff hard-14056

    One right answer, oldest first
      D E C M Q L I B G A P J K O N H F
      Any order that keeps all of the numbered conclusions is right.

    Either order is right
      Fault A may come before or after: dolostone G, tilting P, erosion surface J, sandstone K, fault N,
      rock salt O, dike F.
      Fault N may come before or after: rock salt O, dike F, dike H.
      Dike F may come before or after: dike H.

    What the contacts show
       1. D before E. Chert E rests on marl D (9 m across, 6 m up).
       2. E before C. Gypsum C rests on chert E (38 m across, 10 m up).
       3. C before M. Chalk M rests on gypsum C (75 m across, 4 m up).
       4. M before Q. The base of chalk M dips just as gypsum C does (75 m across, 4 m up).
       5. Q before L. Erosion surface L cuts tilted chalk M, and shale I above it lacks that dip (69 m
          across, 10 m up).
       6. L before I. Shale I rests on erosion surface L (69 m across, 10 m up).
       7. I before B. Conglomerate B rests on shale I (74 m across, 18 m up).
       8. B before A. Fault A cuts conglomerate B (57 m across, 22 m up).
       9. B before G. Dolostone G rests on conglomerate B (77 m across, 28 m up).
      10. G before P. The base of dolostone G dips just as conglomerate B does (77 m across, 28 m up).
      11. P before J. Erosion surface J cuts tilted dolostone G, and sandstone K above it lacks that dip
          (71 m across, 32 m up).
      12. J before K. Sandstone K rests on erosion surface J (71 m across, 32 m up).
      13. K before N. Fault N cuts sandstone K (40 m across, 28 m up).
      14. K before O. Rock salt O rests on sandstone K (15 m across, 37 m up).
      15. O before F. Dike F cuts rock salt O (34 m across, 39 m up).
      16. A before H. Fault A is cut off by dike H (55 m across, 26 m up).
      17. O before H. Dike H cuts rock salt O (61 m across, 41 m up).

    """
}

// The cliff that comes before this one is only just passed over, for a glancing cut.
test "the key to medium-222" {
  expect key_to("medium-222") == """
    Key to cliff medium-222

    One right answer, oldest first
      K B F L G M A D E J H C I
      Any order that keeps all of the numbered conclusions is right.

    Either order is right
      Chalk L may come before or after: fault M.
      Fault M may come before or after: marl G, tilting A.
      Dike C may come before or after: dike I.

    What the contacts show
       1. K before B. Shale B rests on limestone K (70 m across, 5 m up).
       2. B before F. Sandstone F rests on shale B (43 m across, 7 m up).
       3. F before L. Chalk L rests on sandstone F (6 m across, 7 m up).
       4. F before M. Fault M cuts sandstone F (61 m across, 16 m up).
       5. L before G. Marl G rests on chalk L (6 m across, 20 m up).
       6. G before A. The base of marl G dips just as shale B does (6 m across, 20 m up).
       7. M before D. Fault M is cut off by erosion surface D (63 m across, 24 m up).
       8. A before D. Erosion surface D cuts tilted chalk L, and conglomerate E above it lacks that dip
          (40 m across, 24 m up).
       9. D before E. Conglomerate E rests on erosion surface D (40 m across, 24 m up).
      10. E before J. Mudstone J rests on conglomerate E (17 m across, 33 m up).
      11. J before H. Rock salt H rests on mudstone J (10 m across, 38 m up).
      12. H before C. Dike C cuts rock salt H (43 m across, 40 m up).
      13. H before I. Dike I cuts rock salt H (28 m across, 41 m up).

    """
}
