// Reads a class's answers from the CSV that a spreadsheet saves.
import csv
import unicode
import ./marking
import ./order { Letter }
import ./puzzle { Code }

pub data Paper { code: Code, answer: List<Letter> }

// An absent student has no paper.
pub data Student { name: Text, paper: Paper? }

// Why a file can't be graded, in a line for each thing to mend.
pub data BadFile { reasons: List<Text> }

type BadRow { reason: Text }

// How many columns there are, and where the three that matter are.
type Columns { count: Size, name: Size, code: Size, answer: Size }

pub fn parse(text: Str) -> List<Student> {
  strict = csv.repair(text, ',', csv.Leniency { trim_around_quotes: true })
  var reader = csv.reader(strict, ',')
  columns = Columns(next_row(edit reader) else [])
  var students = List<Student>(), reasons = List<Text>()
  loop {
    row = next_row(edit reader) catch e { fail BadFile { reasons: reasons + e.reasons } }
    cells = row else break
    students.push(columns.student(cells)) catch e {
      reasons.push("row {reader.row_number}: {e.reason}")
    }
  }

  if not reasons.is_empty() { fail BadFile { reasons } }
  students
}

// Returns the trimmed cells of the next row that isn't wholly blank.
fn next_row(edit reader: csv.Reader) -> List<Text>? {
  loop {
    has_row = reader.next() catch e { fail BadFile { reasons: ["broken CSV: {e}"] } }
    if not has_row { return none }

    cells: List<Text> = reader.row.map(cell => unicode.trim(cell))
    if cells.any(cell => not cell.is_empty()) { return cells }
  }
}

fn Columns.new(heading: [Text]) -> Columns {
  titles = heading.map(cell => cell.lower_ascii())
  Columns {
    count: titles.size,
    name: find_column(titles, "name"),
    code: find_column(titles, "code"),
    answer: find_column(titles, "answer"),
  }
}

fn find_column(titles: [Text], title: Text) -> Size {
  at = titles.find(title) else fail BadFile { reasons: ["the {title} column is missing"] }
  if titles[at + 1..].has(title) { fail BadFile { reasons: ["the {title} column is repeated"] } }
  at
}

fn Columns.student(self, cells: [Text]) -> Student {
  if cells.size != @count {
    found = cells.size.with_noun("cell", "cells")
    fail BadRow { reason: "it has {found}, but the heading has {@count}" }
  }

  name = cells[@name]
  if name.is_empty() { fail BadRow { reason: "the name is blank" } }
  Student { name, paper: parse_paper(cells[@code], cells[@answer]) }
}

fn parse_paper(code_cell: Str, answer_cell: Str) -> Paper? {
  match (parse_answer(answer_cell), parse_code(code_cell)) {
    (:absent, _) | (:blank, none) => none
    (:blank, some(code)) => Paper { code, answer: [] }
    (:letters(answer), some(code)) => Paper { code, answer }
    (:letters(_), none) => fail BadRow { reason: "the code is missing beside an answer" }
  }
}

type Answer = blank | absent | letters(List<Letter>)

fn parse_answer(cell: Str) -> Answer {
  if cell.is_empty() { return :blank }
  if cell.equals_no_case_ascii("absent") { return :absent }
  letters = marking.parse(cell)
    else fail BadRow { reason: "the answer must be a list of letters, such as C A B" }
  :letters(letters)
}

// Returns none for a blank cell.
fn parse_code(cell: Str) -> Code? {
  if cell.is_empty() { return none }
  code = Code.read(cell) else fail BadRow { reason: "the code {Code.misfit}" }
  code
}
