// canyon makes geology puzzles: a cliff to read, and a key that cites its contacts.
import cli
import io
import ./key
import ./puzzle { Code, Puzzle }
import ./sheet

// Makes puzzles that ask for the order of events in a canyon wall.
type Command =
  | sheet(code: Code)  // print the student's sheet, as SVG
  | key(code: Code)    // print the key, as text

Command is cli.Cli

fn run(command: Command) -> u8 {
  match command {
    :sheet(code) => io.write_stdout(sheet.draw(Puzzle(code)))
    :key(code) => io.write_stdout(key.text(Puzzle(code)))
  }

  0
}

fn main() -> u8 {
  command = cli.read<Command>("canyon") catch e { return cli.report(e) }
  run(command) catch e { io.report(3, "canyon: {e}") }
}
