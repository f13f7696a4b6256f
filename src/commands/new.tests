import server/scenarios { CommandResult, read_file, run_command, write_file }
import ../main { printed, with_tool }

test "new saves a sheet and its key" with scenarios {
  with_tool(() => {
    expect run_command("new exam --level easy --seed 1")
      == CommandResult { stdout: "Saved easy-1.svg and easy-1-key.svg\n" }
    expect read_file("exam/easy-1.svg") == run_command("sheet easy-1").stdout
    expect read_file("exam/easy-1-key.svg") is some(page) and page.contains("Dike F cuts sandstone")
  })
}

test "new replaces the files of the same code, and no others" with scenarios {
  with_tool(() => {
    for name in ["easy-1", "easy-1-key", "easy-2"] { write_file("exam/{name}.svg", "old") }
    expect run_command("new exam --level easy --seed 1").exit_code == 0
    expect read_file("exam/easy-1.svg") == run_command("sheet easy-1").stdout
    expect read_file("exam/easy-1-key.svg") is some(page) and page.contains("Key to cliff easy-1")
    expect read_file("exam/easy-2.svg") == "old"
  })
}

test "with no seed, each cliff is a new one" with scenarios {
  with_tool(() => {
    first = run_command("new exam").stdout
    expect first.starts_with("Saved medium-") and run_command("new exam").stdout != first
  })
}

test "a folder that can't be made is reported" with scenarios {
  with_tool(() => {
    write_file("exam", each("", "not a folder\n"))
    failed = run_command("new exam --level easy {each("", "--seed 6")}")
    expect failed.exit_code == 3 and failed.stdout == "" and failed.stderr.contains("exam")
  })
}

test "new names its files for the N that was asked for" with scenarios {
  with_tool(() => {
    expect printed("new exam --level easy --seed 6 --given 20")
      == "Saved easy-6-given-20.svg and easy-6-given-20-key.svg\n"
    expect read_file("exam/easy-6-given-20.svg") == printed("sheet easy-6 --given 20")
    expect read_file("exam/easy-6-given-20-key.svg") is some(page)
      and page.contains(">Given on the sheet: B C A D G _ _</text>")
    expect read_file("exam/easy-6.svg") is none and read_file("exam/easy-6-key.svg") is none
  })
}

test "new only replaces the ordinary files if N is 0" with scenarios {
  with_tool(() => {
    for name in ["easy-1", "easy-1-key"] { write_file("exam/{name}.svg", "old") }
    expect printed("new exam --level easy --seed 1 --given 03")
      == "Saved easy-1-given-3.svg and easy-1-given-3-key.svg\n"
    expect read_file("exam/easy-1.svg") == "old" and read_file("exam/easy-1-key.svg") == "old"

    expect printed("new exam --level easy --seed 1 --given 0")
      == "Saved easy-1.svg and easy-1-key.svg\n"
    expect run_command("new plain --level easy --seed 1").exit_code == 0
    for name in ["easy-1", "easy-1-key"] {
      expect read_file("exam/{name}.svg") == read_file("plain/{name}.svg")
    }
  })
}
