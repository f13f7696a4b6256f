import server/scenarios { CommandResult, run_command }
import ../main { printed, with_tool }

fn refusal(code: Str, answer: Str) -> Text {
  result = run_command("mark {code} {answer}")
  expect result.exit_code == 1
  result.stdout
}

test "dike F of easy-1 is accepted wherever the rock allows it" with scenarios {
  with_tool(() => {
    for answer in ["D C G F A H B I E", "dcgafhbie", "D,C,G,A,H,F,B,I,E"] {
      expect run_command("mark easy-1 {answer}") == CommandResult { stdout: "Accepted.\n" }
    }
  })
}

test "a code and an answer may be typed loosely" with scenarios {
  with_tool(() => {
    expect printed("mark Easy-06 b,c a;d g-e F") == "Accepted.\n"
  })
}

test "an answer is accepted though a longer argument would rule it out" with scenarios {
  with_tool(() => {
    expect run_command("mark medium-55215 GHJLDICMKBAEF") == CommandResult { stdout: "Accepted.\n" }
  })
}

test "a wrong answer is told why" with scenarios {
  with_tool(() => {
    expect refusal("easy-1", "DCFGAHBIE") == """
      Not accepted. It goes against:
         4. G before F. Dike F cuts sandstone G (63 m across, 22 m up).

      """
    expect refusal("medium-222", "KBMFLGADEJHCI") == """
      Not accepted. It goes against:
         4. F before M. Fault M cuts sandstone F (61 m across, 16 m up).

      """
    expect refusal("easy-1", "DCGAHBIE") == "Not accepted: dike F is left out.\n"
    expect refusal("easy-1", "DCGAFHBIEE") == "Not accepted: shale E is listed more than once.\n"
    expect refusal("easy-1", "DCGAFHBIEJ") == "Not accepted: this cliff has no J.\n"
    expect run_command("mark easy-1 123").exit_code == 2
    expect run_command("mark easy-1").exit_code == 2
  })
}

test "a refusal names the letter that's unknown, left out or repeated" with scenarios {
  with_tool(() => {
    expect refusal("easy-6", "BCADGEZ") == "Not accepted: this cliff has no Z.\n"
    expect refusal("easy-6", "CBAGEF") == "Not accepted: erosion surface D is left out.\n"
    expect refusal("easy-6", "BCADGEFF") == "Not accepted: dike F is listed more than once.\n"
  })
}

test "a fault can't come before a layer that's stepped across its path" with scenarios {
  with_tool(() => {
    expect refusal("easy-112", "ABEGDIHFC") == """
      Not accepted. It goes against:
         8. C before F. The base of dune sandstone C is stepped across fault F (38 m up on the left, 41 m
            up on the right).

      """
    expect refusal("medium-579", "KBACGEJFIMDLH") == """
      Not accepted. It goes against:
        13. H before D. The base of shale H is stepped across fault D (43 m up on the left, 40 m up on the
            right).

      """
    expect refusal("hard-305", "DROCGKMBNAPEFQHJIL") == """
      Not accepted. It goes against:
        20. L before I. The base of conglomerate L is stepped across fault I (40 m up on the left, 38 m up
            on the right).

      """
    expect run_command("mark hard-305 DROKGCMBNAPEQFHJLI")
      == CommandResult { stdout: "Accepted.\n" }

    // The step across the path of fault A is the work of fault I.
    expect run_command("mark medium-77 BLJFGAHCDEMKI") == CommandResult { stdout: "Accepted.\n" }
  })
}

test "a step in a dipping contact says which side has dropped" with scenarios {
  with_tool(() => {
    expect refusal("hard-412", "JOEMIALCNBDFPHKG") == """
      Not accepted. It goes against:
         5. M before E. The base of breccia M is stepped across fault E (12 m up on the left, 14 m up on
            the right). Allowing for its dip, it's lower on the right.

      """
    expect refusal("medium-1006", "EIBAGJDFKLCH") == """
      Not accepted. It goes against:
         4. G before A. The base of sandstone G is stepped across fault A (25 m up on the left, 24 m up on
            the right). Allowing for its dip, it's lower on the left.

      """
  })
}

test "a fault can't come after a layer that crosses its path unbroken" with scenarios {
  with_tool(() => {
    expect refusal("medium-132", "KJCGDBFEAHI") == """
      Not accepted. It goes against:
         7. H before F. The top of dolostone F runs unbroken across the path of fault H (45 m across, 30 m
            up).

      """
    expect run_command("mark medium-132 KJCHGDBFEAI") == CommandResult { stdout: "Accepted.\n" }
  })
}

test "a fault can't come after a layer that stays in line across its path" with scenarios {
  with_tool(() => {
    expect refusal("medium-494870", "GKHDEBLICFJA").contains("7. J before L.")
    expect refusal("hard-1562", "ELPMFAINKBJDHOGC") == """
      Not accepted. It goes against:
        15. G before H. The top of conglomerate H stays in line across the path of fault G (58 m across,
            40 m up).

      """
    expect refusal("hard-563955", "ABJOPEMCFKHLDING") == """
      Not accepted. It goes against:
         6. N before E. The top of mudstone E stays in line across the path of fault N (28 m across, 24 m
            up).

      """
    expect refusal("hard-10979", "OHPGDBQILKNEAFMCJ") == """
      Not accepted. It goes against:
        17. J before F. The top of marl F stays in line across the path of fault J (56 m across, 40 m up).

      """
  })
}

test "a fault may come after an erosion surface that crosses its path unbroken" with scenarios {
  with_tool(() => {
    expect run_command("mark hard-306926 NHECPJDGMOFIABKL")
      == CommandResult { stdout: "Accepted.\n" }
  })
}

test "a layer can't have settled level on a tilted one" with scenarios {
  with_tool(() => {
    expect refusal("easy-17", "IEBCDGFAH").contains("D before C. The base of sandstone D dips")
  })
}

test "a layer can't have settled against a fault" with scenarios {
  with_tool(() => {
    expect refusal("medium-57", "HJKAEIBCLGMFD").contains("F before M. Fault M cuts mudstone F")
  })
}
