import server/scenarios { run_command }
import ../main { with_tool }

test "a code always brings back the same sheet" with scenarios {
  with_tool(() => {
    first = run_command("sheet easy-1")
    expect first.exit_code == 0 and first.stdout.starts_with("<svg ")
    expect run_command("sheet easy-1") == first
    expect run_command("sheet easy-2").stdout.replace("easy-2", "easy-1") != first.stdout
  })
}

test "a code that isn't one is refused" with scenarios {
  with_tool(() => {
    refused = run_command("sheet steep-1")
    expect refused.exit_code == 2 and refused.stderr.contains("such as medium-4711")
  })
}

test "--given adds letters to a sheet's first boxes, and changes nothing else" with scenarios {
  with_tool(() => {
    letters = """
      <text x='29' y='30' text-anchor='middle' font-size='22'
        font-weight='bold'>D</text><text x='93' y='30' text-anchor='middle' font-size='22'
        font-weight='bold'>C</text>
      """
    (plain, helped) = (run_command("sheet easy-1"), run_command("sheet easy-1 --given 2"))
    expect helped.stdout.count(letters) == 1 and helped.stdout.replace(letters, "") == plain.stdout
    expect run_command("sheet easy-1 --given +2") == helped
    for zero in ["0", "-0"] { expect run_command("sheet easy-1 --given {zero}") == plain }
  })
}
