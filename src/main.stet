// canyon makes geology puzzles: a cliff to read, and a key that cites its contacts.
import cli
import io
import ./grades { Gradebook }
import ./invent { Level }
import ./key
import ./key_page
import ./marking
import ./puzzle { Code, Invention, Puzzle }
import ./roster
import ./sheet

// Makes puzzles that ask for the order of events in a canyon wall.
type Command =
  | new(folder: cli.File, New)        // save a sheet and its key in a folder, as SVG
  | sheet(code: Code, Print)          // print the student's sheet, as SVG
  | key(code: Code, Print)            // print the key, as text
  | mark(code: Code, letters: Words)  // mark an answer, given oldest first
  | grade(file: cli.File, Grade)      // score a class, from a CSV of name, code and answer

type Words = List<Text> where it.size > 0
type Given = Int where 0 <= it <= 99

data New {
  level: Level = :medium,  // how much has happened to the cliff
  seed: u64?,              // make this cliff, in place of a random one
  given: Given = 0,        // fill in up to N answer boxes, from the oldest end
}

data Print {
  given: Given = 0,  // fill in up to N answer boxes, from the oldest end
}

data Grade {
  missed: Bool,  // list the conclusions that students went against, in place of the scores
}

Command is cli.Cli
New is cli.Cli { level as "--level" }
Print is cli.Cli
Grade is cli.Cli

fn save_new(folder: Path, options: New) {
  code = Code { level: options.level, seed: options.seed else u64(Random.below(1_000_000)) }
  invention = Invention(code)
  name = if options.given > 0 { "{code}-given-{options.given}" } else { code.text() }
  io.make_folders(folder)
  io.save("{folder}/{name}.svg", sheet.draw(invention.puzzle, options.given))
  io.save("{folder}/{name}-key.svg", key_page.draw(invention, options.given))
  io.write_stdout("Saved {name}.svg and {name}-key.svg\n")
}

fn mark(code: Code, letters: Str) -> u8 {
  answer = marking.parse(letters)
    else return cli.report(cli.invalid("canyon", "an answer is a list of letters, such as C A B"))
  made = Puzzle(code)
  verdict = made.mark(answer)
  io.write_stdout(key.explain(made, verdict))
  if verdict is :accepted { 0 } else { 1 }
}

fn grade(file: Path, options: Grade) -> u8 {
  text = io.read_text(file) catch e { return io.report(2, "canyon: {e}") }
  students = roster.parse(text) catch e {
    for reason in e.reasons { io.print_error("canyon: {reason}") }
    return 2
  }

  book = Gradebook(students)
  io.write_stdout(if options.missed { book.missed() } else { book.to_csv() })
  0
}

fn run(command: Command) -> u8 {
  match command {
    :new(folder, options) => save_new(folder.path(), options)
    :sheet(code, options) => io.write_stdout(sheet.draw(Puzzle(code), options.given))
    :key(code, options) => io.write_stdout(key.text(Invention(code), options.given))
    :mark(code, letters) => return mark(code, letters.join(" "))
    :grade(file, options) => return grade(file.path(), options)
  }

  0
}

fn main() -> u8 {
  command = cli.read<Command>("canyon") catch e { return cli.report(e) }
  run(command) catch e { io.report(3, "canyon: {e}") }
}
