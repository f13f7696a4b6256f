// These tests run the real main on a simulated machine.
import server/scenarios { CommandResult, read_file, run_command, write_file }

fn with_tool(scene: fn()) { scenarios.run(main, autostart: false, scene) }

test "a code always brings back the same sheet" with scenarios {
  with_tool(() => {
    first = run_command("sheet easy-1")
    expect first.exit_code == 0 and first.stdout.starts_with("<svg ")
    expect run_command("sheet easy-1") == first
    expect run_command("sheet easy-2").stdout.replace("easy-2", "easy-1") != first.stdout
  })
}

test "a code that isn't one is refused" with scenarios {
  with_tool(() => {
    refused = run_command("sheet steep-1")
    expect refused.exit_code == 2 and refused.stderr.contains("such as medium-4711")
  })
}

test "dike F of easy-1 is accepted wherever the rock allows it" with scenarios {
  with_tool(() => {
    for answer in ["D C G F A H B I E", "dcgafhbie", "D,C,G,A,H,F,B,I,E"] {
      expect run_command("mark easy-1 {answer}") == CommandResult { stdout: "Accepted.\n" }
    }
  })
}

test "an answer is accepted though a longer argument would rule it out" with scenarios {
  with_tool(() => {
    expect run_command("mark medium-55215 GHJLDICMKBAEF") == CommandResult { stdout: "Accepted.\n" }
  })
}

fn refusal(code: Str, answer: Str) -> Text {
  result = run_command("mark {code} {answer}")
  expect result.exit_code == 1
  result.stdout
}

test "a wrong answer is told why" with scenarios {
  with_tool(() => {
    expect refusal("easy-1", "DCFGAHBIE") == """
      Not accepted. It goes against:
         4. G before F. Dike F cuts sandstone G (63 m across, 22 m up).

      """
    expect refusal("medium-222", "KBMFLGADEJHCI") == """
      Not accepted. It goes against:
         4. F before M. Fault M cuts sandstone F (61 m across, 16 m up).

      """
    expect refusal("easy-1", "DCGAHBIE") == "Not accepted: dike F is left out.\n"
    expect refusal("easy-1", "DCGAFHBIEE") == "Not accepted: shale E is listed more than once.\n"
    expect refusal("easy-1", "DCGAFHBIEJ") == "Not accepted: this cliff has no J.\n"
    expect run_command("mark easy-1 123").exit_code == 2
    expect run_command("mark easy-1").exit_code == 2
  })
}

test "a fault can't come before a layer that's stepped across its path" with scenarios {
  with_tool(() => {
    expect refusal("easy-112", "ABEGDIHFC") == """
      Not accepted. It goes against:
         8. C before F. The base of dune sandstone C is stepped across fault F (38 m up on the left, 41 m
            up on the right).

      """
    expect refusal("medium-579", "KBACGEJFIMDLH") == """
      Not accepted. It goes against:
        13. H before D. The base of shale H is stepped across fault D (43 m up on the left, 40 m up on the
            right).

      """
    expect refusal("hard-305", "DROCGKMBNAPEFQHJIL") == """
      Not accepted. It goes against:
        20. L before I. The base of conglomerate L is stepped across fault I (40 m up on the left, 38 m up
            on the right).

      """
    expect run_command("mark hard-305 DROKGCMBNAPEQFHJLI")
      == CommandResult { stdout: "Accepted.\n" }

    // The step across the path of fault A is the work of fault I.
    expect run_command("mark medium-77 BLJFGAHCDEMKI") == CommandResult { stdout: "Accepted.\n" }
  })
}

test "a fault can't come after a layer that crosses its path unbroken" with scenarios {
  with_tool(() => {
    expect refusal("medium-132", "KJCGDBFEAHI") == """
      Not accepted. It goes against:
         7. H before F. The top of dolostone F runs unbroken across the path of fault H (45 m across, 30 m
            up).

      """
    expect run_command("mark medium-132 KJCHGDBFEAI") == CommandResult { stdout: "Accepted.\n" }
  })
}

test "new saves a sheet and its key" with scenarios {
  with_tool(() => {
    expect run_command("new exam --level easy --seed 1")
      == CommandResult { stdout: "Saved easy-1.svg and easy-1-key.svg\n" }
    expect read_file("exam/easy-1.svg") == run_command("sheet easy-1").stdout
    expect read_file("exam/easy-1-key.svg") is some(page) and page.contains("Dike F cuts sandstone")
  })
}

test "new replaces the files of the same code, and no others" with scenarios {
  with_tool(() => {
    for name in ["easy-1", "easy-1-key", "easy-2"] { write_file("exam/{name}.svg", "old") }
    expect run_command("new exam --level easy --seed 1").exit_code == 0
    expect read_file("exam/easy-1.svg") == run_command("sheet easy-1").stdout
    expect read_file("exam/easy-1-key.svg") is some(page) and page.contains("Key to cliff easy-1")
    expect read_file("exam/easy-2.svg") == "old"
  })
}

test "with no seed, each cliff is a new one" with scenarios {
  with_tool(() => {
    first = run_command("new exam").stdout
    expect first.starts_with("Saved medium-") and run_command("new exam").stdout != first
  })
}

test "a folder that can't be made is reported" with scenarios {
  with_tool(() => {
    write_file("exam", "")
    failed = run_command("new exam --level easy")
    expect failed.exit_code == 3 and failed.stdout == "" and failed.stderr.contains("exam")
  })
}
