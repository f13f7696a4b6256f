fn sat(name: Str, answer: [Letter]) -> Student {
  Student { name, paper: Paper { code: Code { level: :easy, seed: 1 }, answer } }
}

test "a student is read however the spreadsheet wrote the row" {
  text = each(
    "name,code,answer\nAnn,easy-1,CAB\n",
    "\u{feff}name,code,answer\r\nAnn,easy-1,CAB",
    "\u{feff}\"name\",\"code\",\"answer\"\n\"Ann\",\"easy-1\",\"c, a, b\"\n",
    "\u{feff} \"name\" ,code,answer\n\t\" Ann \" , easy-1\u{a0}, \"C,A,B\n\" \r\n",
    "ANSWER,note,,Code,note, Name \nc-a-b,\"late,\nagain\",4,EASY-01,?,Ann\n",
    "\n,,\nname,code,answer\n\n \n,,,,,\n\"\", ,\nAnn,easy-1,CAB\n\n",
  )

  expect parse(text) == [sat("Ann", [2, 0, 1])]
}

test "a blank answer is a paper if it has a code, and names may repeat" {
  expect parse("name,code,answer\nAnn,easy-1,\nAnn, , \n")
    == [sat("Ann", []), Student { name: "Ann", paper: none }]
}

fn spelled_absent(capitals: [Bool; 6]) -> Text {
  List.filled_by(6, at => (if capitals[at] { "ABSENT" } else { "absent" })[at..at + 1]).join("")
}

test "the word absent is no paper, in any case, with or without a code" (capitals: [Bool; 6]) {
  (code, word) = (each("", "easy-1", "HARD-3"), spelled_absent(capitals))
  cell: Text = each(word, " {word}\u{a0}", "\"\t{word}\n\"")
  expect parse("name,code,answer\nAnn,{code},{cell}\n") == [Student { name: "Ann", paper: none }]
}

test "the word absent is an answer if its cell has anything more" (capitals: [Bool; 6]) {
  var cell = spelled_absent(capitals)
  cell.insert(each(0..7), each("-", ";", "c", " d "))
  expect parse("name,code,answer\nAnn,easy-1,{cell}\n")[0].paper is not none
}

expect parse("name,code,answer\nAnn,easy-1,A B S E N T\n") == [sat("Ann", [0, 1, 18, 4, 13, 19])]

expect parse("name,code,answer").is_empty()

fn complaints(text: Str) -> List<Text> {
  _ = parse(text) catch e { return e.reasons }
  []
}

test complaints {
  ""                         => ["the name column is missing"]
  "name;code;answer\n"       => ["the name column is missing"]
  "name,answer\nAnn,CAB\n"   => ["the code column is missing"]
  "name,code\n"              => ["the answer column is missing"]
  "name,code,answer, Code\n" => ["the code column is repeated"]
}

test "every bad row is reported, by the number that a spreadsheet gives it" {
  rows: List<Text> = [
    "name,code,answer,note",
    "Ann,easy-1,CAB,\"on two\nlines\"",
    "",
    "Bo,easy-1,C,A,B,",
    ",,,",
    "Cy",
    " ,easy-1,CAB,",
    ",,,late",
    "Di,easy-1,C4B,",
    "Ed,eazy-1,CAB,",
    "Flo,eazy-1,,",
    "Gus,,CAB,",
    "Hal,,-,",
    "Ivy,,,",
    ",eazy-1,C4B,",
  ]

  expect complaints(rows.join(each("\n", "\r\n"))) == [
    "row 4: it has 6 cells, but the heading has 4",
    "row 6: it has 1 cell, but the heading has 4",
    "row 7: the name is blank",
    "row 8: the name is blank",
    "row 9: the answer must be a list of letters, such as C A B",
    "row 10: the code must be a sheet's code, such as medium-4711",
    "row 11: the code must be a sheet's code, such as medium-4711",
    "row 12: the code is missing beside an answer",
    "row 13: the code is missing beside an answer",
    "row 15: the name is blank",
  ]
}

expect complaints("name,code,answer\nAnn,eazy-1,absent\n")
  == ["row 2: the code must be a sheet's code, such as medium-4711"]

expect complaints("name,code,answer\nAnn,{each("", "eazy-1")},C4B\n")
  == ["row 2: the answer must be a list of letters, such as C A B"]

expect complaints("\n\nname,code,answer\n,easy-1,\n") == ["row 4: the name is blank"]

test "broken CSV is reported after the bad rows above it" {
  broken = each("\"Bo,easy-1,CAB", "B\"o,easy-1,CAB", "\"B\"o,easy-1,CAB", "Bo,,\rCy,,")
  found = complaints("name,code,answer\n,easy-1,\n{broken}\n,easy-1,\n")
  expect found.size == 2 and found[0] == "row 2: the name is blank"
  expect found[1].starts_with("broken CSV: ") and found[1].contains("line 3")
}
