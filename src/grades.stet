// Scores a whole class, and words the results for the teacher.
import ./key
import ./order
import ./puzzle { Code, Puzzle }
import ./roster { Student }
import ./scoring { Score }

type Grade = absent | scored(Code, Score)

pub type Gradebook {
  cliffs: Map<Code, Puzzle>,  // In order of first appearance.
  grades: List<(Text, Grade)>,
}

pub fn Gradebook.new(students: [Student]) -> Gradebook {
  var cliffs = Map<Code, Puzzle>()
  grades = students.map(student => {
    paper = student.paper else return (student.name, Grade.absent)

    // Making a cliff takes far longer than scoring an answer, so each is only made once.
    made = cliffs.get_or_insert_by(paper.code, () => Puzzle(paper.code))
    (student.name, Grade.scored(paper.code, made.score(paper.answer)))
  })

  Gradebook { cliffs, grades }
}

const heading: List<Text> = [
  "name", "code", "score", "out_of", "percent", "lost", "against", "unknown",
]

pub fn Gradebook.to_csv(self) -> Text {
  var output = csv_line(heading)
  for (name, grade) in @grades { output += csv_line([name] + grade.cells()) }
  output
}

fn Grade.cells(self) -> List<Text> {
  :scored(code, score) = self else return List.filled(heading.size - 1, "")
  [
    code.text(),
    "{score.points}",
    "{score.out_of}",
    "{score.percent()}",
    score.lost.map(order.name).join(" "),
    score.against.map(at => "{at + 1}").join(" "),
    score.unknown.map(order.name).join(" "),
  ]
}

// These are all that a cell is quoted for. A `csv.Writer` also quotes for a byte order mark.
const needs_quotes = ascii_set(",\"\r\n")

fn csv_line(cells: [Text]) -> Text { cells.map(csv_cell).join(",") + "\n" }

fn csv_cell(cell: Text) -> Text {
  if cell.find_in(needs_quotes) is none { cell } else { `"` + cell.replace(`"`, `""`) + `"` }
}

// What to teach again: the conclusions that students went against, cliff by cliff.
pub fn Gradebook.missed(self) -> Text {
  @cliffs.map((code, made) => missed_on(made, @scores_on(code))).join("\n")
}

fn Gradebook.scores_on(self, cliff: Code) -> List<Score> {
  @grades.filter_map(((_, grade)) => {
    if grade is :scored(code, score) and code == cliff { score } else { none }
  })
}

fn missed_on(made: Puzzle, scores: [Score]) -> Text {
  accepted = scores.count(score => score.is_full())
  var output = "Cliff {made.code}: {accepted} of {scores.size} accepted\n"
  var misses = Map<Size, Int>()
  for at in scores.flat_map(score => score.against) { misses.increment(at) }
  for miss in misses.entry_list().sorted_by(entry => (-entry.value, entry.key)) {
    output += "  {miss.value} against {miss.key + 1}. {key.conclusion(made, miss.key).words}\n"
  }

  output
}
