import server/scenarios
import ../key
import ../main { printed, with_tool }
import ../puzzle { Code, Invention }

test "the key isn't misled by a path that a later fault has shifted" with scenarios {
  with_tool(() => {
    expect printed("key medium-85").contains("B before D. Fault B is cut off by fault D")
  })
}

test "--given adds one line to the key, unless it's 0" with scenarios {
  with_tool(() => {
    plain = key.text(Invention(Code { level: :easy, seed: 1 }))
    expect printed("key easy-1") == plain and printed("key easy-1 --given 0") == plain

    var lines: List<Str> = plain.split('\n').list()
    lines.insert(5, "  Given on the sheet: D C G _ _ _ _ _ _")
    expect printed("key easy-1 --given 3") == lines.join("\n")
  })
}

test "the key's line shows every box of a hard sheet" with scenarios {
  with_tool(() => {
    expect printed("key hard-3 --given 5") == """
      Key to cliff hard-3

      One right answer, oldest first
        L C B J H G K M A O N E F D I
        Any order that keeps all of the numbered conclusions is right.
        Given on the sheet: L C B J H _ _ _ _ _ _ _ _ _ _

      Either order is right
        Fault A may come before or after: fault M, tilting N, dike O.
        Fault M may come before or after: tilting N.
        Tilting N may come before or after: dike O.

      What the contacts show
         1. L before C. Mudstone C rests on rock salt L (70 m across, 5 m up).
         2. C before B. Conglomerate B rests on mudstone C (19 m across, 7 m up).
         3. B before J. The base of conglomerate B is no longer level (19 m across, 7 m up).
         4. J before H. Erosion surface H cuts tilted conglomerate B, and sandstone G above it lacks that
            dip (24 m across, 20 m up).
         5. H before G. Sandstone G rests on erosion surface H (24 m across, 20 m up).
         6. G before K. Dune sandstone K rests on sandstone G (9 m across, 27 m up).
         7. K before A. Fault A cuts dune sandstone K (39 m across, 29 m up).
         8. K before M. Fault M cuts dune sandstone K (48 m across, 31 m up).
         9. K before N. The base of dune sandstone K dips just as sandstone G does (9 m across, 27 m up).
        10. M before O. Fault M is cut off by dike O (57 m across, 4 m up).
        11. A before E. Fault A is cut off by erosion surface E (40 m across, 32 m up).
        12. N before E. Erosion surface E cuts tilted dune sandstone K, and shale F above it lacks that
            dip (13 m across, 31 m up).
        13. O before E. Erosion surface E cuts dike O (68 m across, 32 m up).
        14. E before F. Shale F rests on erosion surface E (13 m across, 31 m up).
        15. F before D. Chalk D rests on shale F (38 m across, 38 m up).
        16. D before I. Dike I cuts chalk D (56 m across, 40 m up).

      """
  })
}

test "the last two boxes stay empty, however many are asked for" with scenarios {
  with_tool(() => {
    expect printed("key easy-6 --given 99") == """
      Key to cliff easy-6

      One right answer, oldest first
        B C A D G E F
        Any order that keeps all of the numbered conclusions is right.
        Given on the sheet: B C A D G _ _

      Either order is right
        None: the rock settles every pair.

      What the contacts show
         1. B before C. Limestone C rests on dolostone B (15 m across, 9 m up).
         2. C before A. Breccia A rests on limestone C (53 m across, 20 m up).
         3. A before D. Erosion surface D cuts breccia A (47 m across, 27 m up).
         4. D before G. Shale G rests on erosion surface D (47 m across, 27 m up).
         5. G before E. Marl E rests on shale G (8 m across, 36 m up).
         6. E before F. Dike F cuts marl E (61 m across, 40 m up).

      """
  })
}

test "a box stays empty if dike F or gypsum A could fill it" with scenarios {
  with_tool(() => {
    expect printed("key easy-1 --given 4").lines()[5] == "  Given on the sheet: D C G _ _ _ _ _ _"
  })
}
