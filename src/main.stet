// canyon makes geology puzzles: a cliff to read, and a key that cites its contacts.
import cli
import io
import ./key
import ./marking
import ./puzzle { Code, Puzzle }
import ./sheet

// Makes puzzles that ask for the order of events in a canyon wall.
type Command =
  | sheet(code: Code)                 // print the student's sheet, as SVG
  | key(code: Code)                   // print the key, as text
  | mark(code: Code, letters: Words)  // mark an answer, given oldest first

type Words = List<Text> where it.size > 0

Command is cli.Cli

fn mark(code: Code, letters: Str) -> u8 {
  answer = marking.parse(letters)
    else return cli.report(cli.invalid("canyon", "an answer is a list of letters, such as C A B"))
  made = Puzzle(code)
  verdict = made.mark(answer)
  io.write_stdout(key.explain(made, verdict))
  if verdict is :accepted { 0 } else { 1 }
}

fn run(command: Command) -> u8 {
  match command {
    :sheet(code) => io.write_stdout(sheet.draw(Puzzle(code)))
    :key(code) => io.write_stdout(key.text(Puzzle(code)))
    :mark(code, letters) => return mark(code, letters.join(" "))
  }

  0
}

fn main() -> u8 {
  command = cli.read<Command>("canyon") catch e { return cli.report(e) }
  run(command) catch e { io.report(3, "canyon: {e}") }
}
