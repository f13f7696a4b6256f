// Runs the real main on a simulated machine. Each command's own tests are in commands/.
import server/scenarios { run_command, write_file }

pub fn with_tool(scene: fn()) { scenarios.run(main, autostart: false, scene) }

pub fn printed(command: Str) -> Text {
  result = run_command(command)
  expect result.exit_code == 0 and result.stderr == ""
  result.stdout
}

test "--given only takes a whole number from 0 to 99" with scenarios {
  command = each("sheet easy-1", "key easy-1", "new exam --level easy --seed 1")
  value = each("100", "-1", "two", "2.5", "1e1", "0x3", "18446744073709551619", "")
  with_tool(() => {
    refused = run_command("{command} --given {value}")
    expect refused.exit_code == 2 and refused.stdout == "" and refused.stderr.contains("--given")
  })
}

test "mark and grade don't take --given" with scenarios {
  command = each("mark easy-1 DCGAHFBIE", "grade class.csv")
  with_tool(() => {
    write_file("class.csv", "name,code,answer\n")
    refused = run_command("{command} --given 3")
    expect refused.exit_code == 2 and refused.stdout == "" and refused.stderr.contains("--given")
  })
}
