// These tests run the real main on a simulated machine.
import server/scenarios { CommandResult, read_file, run_command, write_file }

fn with_tool(scene: fn()) { scenarios.run(main, autostart: false, scene) }

test "a code always brings back the same sheet" with scenarios {
  with_tool(() => {
    first = run_command("sheet easy-1")
    expect first.exit_code == 0 and first.stdout.starts_with("<svg ")
    expect run_command("sheet easy-1") == first
    expect run_command("sheet easy-2").stdout.replace("easy-2", "easy-1") != first.stdout
  })
}

test "a code that isn't one is refused" with scenarios {
  with_tool(() => {
    refused = run_command("sheet steep-1")
    expect refused.exit_code == 2 and refused.stderr.contains("such as medium-4711")
  })
}

test "dike F of easy-1 is accepted wherever the rock allows it" with scenarios {
  with_tool(() => {
    for answer in ["D C G F A H B I E", "dcgafhbie", "D,C,G,A,H,F,B,I,E"] {
      expect run_command("mark easy-1 {answer}") == CommandResult { stdout: "Accepted.\n" }
    }
  })
}

test "a code and an answer may be typed loosely" with scenarios {
  with_tool(() => {
    expect printed("mark Easy-06 b,c a;d g-e F") == "Accepted.\n"
  })
}

test "an answer is accepted though a longer argument would rule it out" with scenarios {
  with_tool(() => {
    expect run_command("mark medium-55215 GHJLDICMKBAEF") == CommandResult { stdout: "Accepted.\n" }
  })
}

fn refusal(code: Str, answer: Str) -> Text {
  result = run_command("mark {code} {answer}")
  expect result.exit_code == 1
  result.stdout
}

test "a wrong answer is told why" with scenarios {
  with_tool(() => {
    expect refusal("easy-1", "DCFGAHBIE") == """
      Not accepted. It goes against:
         4. G before F. Dike F cuts sandstone G (63 m across, 22 m up).

      """
    expect refusal("medium-222", "KBMFLGADEJHCI") == """
      Not accepted. It goes against:
         4. F before M. Fault M cuts sandstone F (61 m across, 16 m up).

      """
    expect refusal("easy-1", "DCGAHBIE") == "Not accepted: dike F is left out.\n"
    expect refusal("easy-1", "DCGAFHBIEE") == "Not accepted: shale E is listed more than once.\n"
    expect refusal("easy-1", "DCGAFHBIEJ") == "Not accepted: this cliff has no J.\n"
    expect run_command("mark easy-1 123").exit_code == 2
    expect run_command("mark easy-1").exit_code == 2
  })
}

test "a wrong letter is reported ahead of any other mistake" with scenarios {
  with_tool(() => {
    expect refusal("easy-6", "BCADGEZ") == "Not accepted: this cliff has no Z.\n"
    expect refusal("easy-6", "CBAGEF") == "Not accepted: erosion surface D is left out.\n"
    expect refusal("easy-6", "BCADGEFF") == "Not accepted: dike F is listed more than once.\n"
  })
}

test "a fault can't come before a layer that's stepped across its path" with scenarios {
  with_tool(() => {
    expect refusal("easy-112", "ABEGDIHFC") == """
      Not accepted. It goes against:
         8. C before F. The base of dune sandstone C is stepped across fault F (38 m up on the left, 41 m
            up on the right).

      """
    expect refusal("medium-579", "KBACGEJFIMDLH") == """
      Not accepted. It goes against:
        13. H before D. The base of shale H is stepped across fault D (43 m up on the left, 40 m up on the
            right).

      """
    expect refusal("hard-305", "DROCGKMBNAPEFQHJIL") == """
      Not accepted. It goes against:
        20. L before I. The base of conglomerate L is stepped across fault I (40 m up on the left, 38 m up
            on the right).

      """
    expect run_command("mark hard-305 DROKGCMBNAPEQFHJLI")
      == CommandResult { stdout: "Accepted.\n" }

    // The step across the path of fault A is the work of fault I.
    expect run_command("mark medium-77 BLJFGAHCDEMKI") == CommandResult { stdout: "Accepted.\n" }
  })
}

test "a step in a dipping contact says which side has dropped" with scenarios {
  with_tool(() => {
    expect refusal("hard-412", "JOEMIALCNBDFPHKG") == """
      Not accepted. It goes against:
         5. M before E. The base of breccia M is stepped across fault E (12 m up on the left, 14 m up on
            the right). Allowing for its dip, it's lower on the right.

      """
    expect refusal("medium-1006", "EIBAGJDFKLCH") == """
      Not accepted. It goes against:
         4. G before A. The base of sandstone G is stepped across fault A (25 m up on the left, 24 m up on
            the right). Allowing for its dip, it's lower on the left.

      """
  })
}

test "a fault can't come after a layer that crosses its path unbroken" with scenarios {
  with_tool(() => {
    expect refusal("medium-132", "KJCGDBFEAHI") == """
      Not accepted. It goes against:
         7. H before F. The top of dolostone F runs unbroken across the path of fault H (45 m across, 30 m
            up).

      """
    expect run_command("mark medium-132 KJCHGDBFEAI") == CommandResult { stdout: "Accepted.\n" }
  })
}

test "a fault can't come after a layer that stays in line across its path" with scenarios {
  with_tool(() => {
    expect refusal("medium-494870", "GKHDEBLICFJA").contains("7. J before L.")
    expect refusal("hard-1562", "ELPMFAINKBJDHOGC") == """
      Not accepted. It goes against:
        15. G before H. The top of conglomerate H stays in line across the path of fault G (58 m across,
            40 m up).

      """
    expect refusal("hard-563955", "ABJOPEMCFKHLDING") == """
      Not accepted. It goes against:
         6. N before E. The top of mudstone E stays in line across the path of fault N (28 m across, 24 m
            up).

      """
    expect refusal("hard-10979", "OHPGDBQILKNEAFMCJ") == """
      Not accepted. It goes against:
        17. J before F. The top of marl F stays in line across the path of fault J (56 m across, 40 m up).

      """
  })
}

test "a fault may come after an erosion surface that crosses its path unbroken" with scenarios {
  with_tool(() => {
    expect run_command("mark hard-306926 NHECPJDGMOFIABKL")
      == CommandResult { stdout: "Accepted.\n" }
  })
}

test "new saves a sheet and its key" with scenarios {
  with_tool(() => {
    expect run_command("new exam --level easy --seed 1")
      == CommandResult { stdout: "Saved easy-1.svg and easy-1-key.svg\n" }
    expect read_file("exam/easy-1.svg") == run_command("sheet easy-1").stdout
    expect read_file("exam/easy-1-key.svg") is some(page) and page.contains("Dike F cuts sandstone")
  })
}

test "new replaces the files of the same code, and no others" with scenarios {
  with_tool(() => {
    for name in ["easy-1", "easy-1-key", "easy-2"] { write_file("exam/{name}.svg", "old") }
    expect run_command("new exam --level easy --seed 1").exit_code == 0
    expect read_file("exam/easy-1.svg") == run_command("sheet easy-1").stdout
    expect read_file("exam/easy-1-key.svg") is some(page) and page.contains("Key to cliff easy-1")
    expect read_file("exam/easy-2.svg") == "old"
  })
}

test "with no seed, each cliff is a new one" with scenarios {
  with_tool(() => {
    first = run_command("new exam").stdout
    expect first.starts_with("Saved medium-") and run_command("new exam").stdout != first
  })
}

test "a folder that can't be made is reported" with scenarios {
  with_tool(() => {
    write_file("exam", each("", "not a folder\n"))
    failed = run_command("new exam --level easy {each("", "--seed 6")}")
    expect failed.exit_code == 3 and failed.stdout == "" and failed.stderr.contains("exam")
  })
}

test "--given adds letters to a sheet's first boxes, and changes nothing else" with scenarios {
  with_tool(() => {
    letters = """
      <text x='29' y='30' text-anchor='middle' font-size='22'
        font-weight='bold'>D</text><text x='93' y='30' text-anchor='middle' font-size='22'
        font-weight='bold'>C</text>
      """
    (plain, helped) = (run_command("sheet easy-1"), run_command("sheet easy-1 --given 2"))
    expect helped.stdout.count(letters) == 1 and helped.stdout.replace(letters, "") == plain.stdout
    expect run_command("sheet easy-1 --given +2") == helped
    for zero in ["0", "-0"] { expect run_command("sheet easy-1 --given {zero}") == plain }
  })
}

fn printed(command: Str) -> Text {
  result = run_command(command)
  expect result.exit_code == 0 and result.stderr == ""
  result.stdout
}

test "a layer can't have settled level on a tilted one" with scenarios {
  with_tool(() => {
    expect refusal("easy-17", "IEBCDGFAH").contains("D before C. The base of sandstone D dips")
  })
}

test "a layer can't have settled against a fault" with scenarios {
  with_tool(() => {
    expect refusal("medium-57", "HJKAEIBCLGMFD").contains("F before M. Fault M cuts mudstone F")
  })
}

test "the key isn't misled by a path that a later fault has shifted" with scenarios {
  with_tool(() => {
    expect printed("key medium-85").contains("B before D. Fault B is cut off by fault D")
  })
}

test "--given adds one line to the key, unless it's 0" with scenarios {
  with_tool(() => {
    plain = key.text(Invention(Code { level: :easy, seed: 1 }))
    expect printed("key easy-1") == plain and printed("key easy-1 --given 0") == plain

    var lines: List<Str> = plain.split('\n').list()
    lines.insert(5, "  Given on the sheet: D C G _ _ _ _ _ _")
    expect printed("key easy-1 --given 3") == lines.join("\n")
  })
}

test "the key's line shows every box of a hard sheet" with scenarios {
  with_tool(() => {
    expect printed("key hard-3 --given 5") == """
      Key to cliff hard-3

      One right answer, oldest first
        L C B J H G K M A O N E F D I
        Any order that keeps all of the numbered conclusions is right.
        Given on the sheet: L C B J H _ _ _ _ _ _ _ _ _ _

      Either order is right
        Fault A may come before or after: fault M, tilting N, dike O.
        Fault M may come before or after: tilting N.
        Tilting N may come before or after: dike O.

      What the contacts show
         1. L before C. Mudstone C rests on rock salt L (70 m across, 5 m up).
         2. C before B. Conglomerate B rests on mudstone C (19 m across, 7 m up).
         3. B before J. The base of conglomerate B is no longer level (19 m across, 7 m up).
         4. J before H. Erosion surface H cuts tilted conglomerate B, and sandstone G above it lacks that
            dip (24 m across, 20 m up).
         5. H before G. Sandstone G rests on erosion surface H (24 m across, 20 m up).
         6. G before K. Dune sandstone K rests on sandstone G (9 m across, 27 m up).
         7. K before A. Fault A cuts dune sandstone K (39 m across, 29 m up).
         8. K before M. Fault M cuts dune sandstone K (48 m across, 31 m up).
         9. K before N. The base of dune sandstone K dips just as sandstone G does (9 m across, 27 m up).
        10. M before O. Fault M is cut off by dike O (57 m across, 4 m up).
        11. A before E. Fault A is cut off by erosion surface E (40 m across, 32 m up).
        12. N before E. Erosion surface E cuts tilted dune sandstone K, and shale F above it lacks that
            dip (13 m across, 31 m up).
        13. O before E. Erosion surface E cuts dike O (68 m across, 32 m up).
        14. E before F. Shale F rests on erosion surface E (13 m across, 31 m up).
        15. F before D. Chalk D rests on shale F (38 m across, 38 m up).
        16. D before I. Dike I cuts chalk D (56 m across, 40 m up).

      """
  })
}

test "the last two boxes stay empty, however many are asked for" with scenarios {
  with_tool(() => {
    expect printed("key easy-6 --given 99") == """
      Key to cliff easy-6

      One right answer, oldest first
        B C A D G E F
        Any order that keeps all of the numbered conclusions is right.
        Given on the sheet: B C A D G _ _

      Either order is right
        None: the rock settles every pair.

      What the contacts show
         1. B before C. Limestone C rests on dolostone B (15 m across, 9 m up).
         2. C before A. Breccia A rests on limestone C (53 m across, 20 m up).
         3. A before D. Erosion surface D cuts breccia A (47 m across, 27 m up).
         4. D before G. Shale G rests on erosion surface D (47 m across, 27 m up).
         5. G before E. Marl E rests on shale G (8 m across, 36 m up).
         6. E before F. Dike F cuts marl E (61 m across, 40 m up).

      """
  })
}

test "a box stays empty if dike F or gypsum A could fill it" with scenarios {
  with_tool(() => {
    expect printed("key easy-1 --given 4").lines()[5] == "  Given on the sheet: D C G _ _ _ _ _ _"
  })
}

test "new names its files for the N that was asked for" with scenarios {
  with_tool(() => {
    expect printed("new exam --level easy --seed 6 --given 20")
      == "Saved easy-6-given-20.svg and easy-6-given-20-key.svg\n"
    expect read_file("exam/easy-6-given-20.svg") == printed("sheet easy-6 --given 20")
    expect read_file("exam/easy-6-given-20-key.svg") is some(page)
      and page.contains(">Given on the sheet: B C A D G _ _</text>")
    expect read_file("exam/easy-6.svg") is none and read_file("exam/easy-6-key.svg") is none
  })
}

test "new only replaces the ordinary files if N is 0" with scenarios {
  with_tool(() => {
    for name in ["easy-1", "easy-1-key"] { write_file("exam/{name}.svg", "old") }
    expect printed("new exam --level easy --seed 1 --given 03")
      == "Saved easy-1-given-3.svg and easy-1-given-3-key.svg\n"
    expect read_file("exam/easy-1.svg") == "old" and read_file("exam/easy-1-key.svg") == "old"

    expect printed("new exam --level easy --seed 1 --given 0")
      == "Saved easy-1.svg and easy-1-key.svg\n"
    expect run_command("new plain --level easy --seed 1").exit_code == 0
    for name in ["easy-1", "easy-1-key"] {
      expect read_file("exam/{name}.svg") == read_file("plain/{name}.svg")
    }
  })
}

test "--given only takes a whole number from 0 to 99" with scenarios {
  command = each("sheet easy-1", "key easy-1", "new exam --level easy --seed 1")
  value = each("100", "-1", "two", "2.5", "1e1", "0x3", "18446744073709551619", "")
  with_tool(() => {
    refused = run_command("{command} --given {value}")
    expect refused.exit_code == 2 and refused.stdout == "" and refused.stderr.contains("--given")
  })
}

test "mark and grade don't take --given" with scenarios {
  command = each("mark easy-1 DCGAHFBIE", "grade class.csv")
  with_tool(() => {
    write_file("class.csv", "name,code,answer\n")
    refused = run_command("{command} --given 3")
    expect refused.exit_code == 2 and refused.stdout == "" and refused.stderr.contains("--given")
  })
}

fn graded(class: Str, options: Str = "") -> Text {
  write_file("class.csv", class)
  printed("grade class.csv {options}")
}

const scores_heading = "name,code,score,out_of,percent,lost,against,unknown\n"

test "grade takes a point for each event that's out of order" with scenarios {
  with_tool(() => {
    class = """
      name,code,answer
      Seat 1,easy-1,DCGAHFBIE
      Seat 2,easy-1,DCGFAHBIE
      Seat 3,easy-1,DCGAHBIEF
      Seat 4,easy-1,EDCGAHFBI
      Seat 5,easy-1,DCFGAHBIE
      Seat 6,easy-1,CDGAHFBEI
      Seat 7,easy-1,EIBFHAGCD

      """
    expect graded(class) == """
      name,code,score,out_of,percent,lost,against,unknown
      Seat 1,easy-1,9,9,100,,,
      Seat 2,easy-1,9,9,100,,,
      Seat 3,easy-1,8,9,89,F,6,
      Seat 4,easy-1,8,9,89,E,9,
      Seat 5,easy-1,8,9,89,F,4,
      Seat 6,easy-1,7,9,78,C E,1 9,
      Seat 7,easy-1,2,9,22,A B C D E G I,1 2 3 4 5 6 7 8 9,

      """
  })
}

test "grade scores letters that are left out, repeated or unknown" with scenarios {
  with_tool(() => {
    class = """
      name,code,answer
      Seat 1,easy-1,DCG
      Seat 2,easy-1,GD
      Seat 3,easy-1,DCGAHFBID
      Seat 4,easy-1,DCGAHFBIEZ
      Seat 5,easy-1,DCGAHPBIE
      Seat 6,easy-1,
      Seat 7,,
      Seat 8,easy-1,ZXZ
      Seat 9,easy-1,DDCGAHFBIE

      """
    expect graded(class) == """
      name,code,score,out_of,percent,lost,against,unknown
      Seat 1,easy-1,3,9,33,A B E F H I,,
      Seat 2,easy-1,1,9,11,A B C D E F H I,,
      Seat 3,easy-1,7,9,78,D E,,
      Seat 4,easy-1,8,9,89,,,Z
      Seat 5,easy-1,8,9,89,F,,P
      Seat 6,easy-1,0,9,0,A B C D E F G H I,,
      Seat 7,,,,,,,
      Seat 8,easy-1,0,9,0,A B C D E F G H I,,X Z
      Seat 9,easy-1,8,9,89,D,,

      """
  })
}

test "grade scores each row by its own cliff" with scenarios {
  with_tool(() => {
    class = """
      name,code,answer
      Seat 1,medium-2027,GLIMAKECJBFHD
      Seat 2,medium-2027,GLIMKCJBFEADH
      Seat 3,hard-305,DROKGCMBNAPEQFHJLI
      Seat 4,hard-305,DROCMNAPEHJLBQGKFI
      Seat 5,hard-305,ILJHQFEPANBKGMCORD
      Seat 6,hard-305,ABCDEFGHIJKLMNOPQR
      Seat 7,medium-55215,GHJLDICMKBAEF
      Seat 8,hard-2,IMNJOECBAF

      """
    expect graded(class) == """
      name,code,score,out_of,percent,lost,against,unknown
      Seat 1,medium-2027,13,13,100,,,
      Seat 2,medium-2027,10,13,77,A D E,7 8 13,
      Seat 3,hard-305,18,18,100,,,
      Seat 4,hard-305,13,18,72,B F G K Q,8 9 10 16 17,
      Seat 5,hard-305,3,18,17,A B C D E F H I J L N O P Q R,1 2 3 4 5 6 7 8 9 10 11 12 13 14 15 16 17 18 19 20,
      Seat 6,hard-305,7,18,39,A B C E F H I J L O R,2 3 4 5 7 11 13 17 20,
      Seat 7,medium-55215,13,13,100,,,
      Seat 8,hard-2,10,16,63,D G H K L P,,

      """
  })
}

test "grade gives no score to a student who's marked absent" with scenarios {
  with_tool(() => {
    class = """
      name,code,answer
      Seat 1,easy-1,DCGAHFBIE
      Seat 2,easy-1,absent
      Seat 3,, ABSENT 
      Seat 4,easy-1,
      Seat 5,hard-3,Absent
      Seat 6,medium-494870,GKHDEBLICFJA
      Seat 7,medium-494870,GKHDEBJLICFA
      Seat 8,easy-17,IEBCDGFAH
      Seat 9,medium-57,HJKAEIBCLGMFD

      """
    expect graded(class) == """
      name,code,score,out_of,percent,lost,against,unknown
      Seat 1,easy-1,9,9,100,,,
      Seat 2,,,,,,,
      Seat 3,,,,,,,
      Seat 4,easy-1,0,9,0,A B C D E F G H I,,
      Seat 5,,,,,,,
      Seat 6,medium-494870,11,12,92,J,7,
      Seat 7,medium-494870,12,12,100,,,
      Seat 8,easy-17,8,9,89,C,4,
      Seat 9,medium-57,12,13,92,F,13,

      """
  })
}

test "grade scores A B S E N T as letters, and prints a formula as a name" with scenarios {
  with_tool(() => {
    class = """
      name,code,answer
      Seat 1,easy-6,A B S E N T
      Seat 2,easy-6,ABSENT
      =1+1,easy-6,BCADGEF

      """
    expect graded(class) == """
      name,code,score,out_of,percent,lost,against,unknown
      Seat 1,easy-6,2,7,29,A C D F G,,N S T
      Seat 2,,,,,,,
      =1+1,easy-6,7,7,100,,,

      """
  })
}

test "grade reads what a spreadsheet saves" with scenarios {
  with_tool(() => {
    rows: List<Text> = [
      "\u{feff}Answer,Period, NAME ,Code",
      `"d, c, g, f, a, h, b, i, e",3,"Seat 1, front",Easy-1`,
      ",,,",
      "",
      `G-L-I-M-K-A-E-C-J-B-F-D-H,3,"Siège ""2""", medium-2027 `,
      `D C G A H B F I E,4,"Seat 1, front",easy-01`,
    ]

    scores: List<Text> = [
      `"Seat 1, front",easy-1,9,9,100,,,`,
      `"Siège ""2""",medium-2027,12,13,92,D,13,`,
      `"Seat 1, front",easy-1,8,9,89,B,6,`,
    ]

    expect graded(rows.join("\r\n")) == scores_heading + scores.join("\n") + "\n"
  })
}

test "a name is quoted only for a comma, a quote or a line break" with scenarios {
  name = each("\"A\nB\"", "\"A\rB\"", "\"A\r\nB\"", "O'Hara; Jo", "=A1", "\u{feff}Ann")
  with_tool(() => {
    expect graded("name,code,answer\n{name},,\n") == "{scores_heading}{name},,,,,,,\n"
  })
}

test "with no students, the scores are just their heading" with scenarios {
  with_tool(() => { expect graded("name,code,answer\n") == scores_heading })
}

fn complaints(class: Str) -> Text {
  write_file("class.csv", class)
  result = run_command("grade class.csv")
  expect result.exit_code == 2 and result.stdout == ""
  result.stderr
}

test "a bad row or heading stops the whole class from being graded" with scenarios {
  with_tool(() => {
    good_start = "name,code,answer\nSeat 1,easy-1,DCGAHFBIE\n"
    expect complaints("{good_start}\nSeat 2,easy-1,D,C,G,A,H,F,B,I,E\n")
      == "canyon: row 4: it has 11 cells, but the heading has 3\n"
    expect complaints("{good_start}\"Seat 2,,\n")
      == "canyon: broken CSV: a quote isn't closed, on line 3\n"
    expect complaints("name,answer\nSeat 1,DCGAHFBIE\n") == "canyon: the code column is missing\n"

    class = """
      name,code,answer
      Seat 1,easy-1,DCG4HFBIE
      Seat 2,easy-1,DCGAHFBIE
      Seat 3,eazy-1,DCGAHFBIE

      """
    expect complaints(class) == """
      canyon: row 2: the answer must be a list of letters, such as C A B
      canyon: row 4: the code must be a sheet's code, such as medium-4711

      """
  })
}

test "a bad code stops the class from being graded, even beside the word absent" with scenarios {
  with_tool(() => {
    expect complaints("name,code,answer\nSeat 1,easy-6,BCADGEF\nSeat 2,eazy-6,absent\n")
      == "canyon: row 3: the code must be a sheet's code, such as medium-4711\n"
  })
}

test "a class's file that can't be read is reported" with scenarios {
  name = each("missing.csv", "exam", "exam/latin-1.csv")
  with_tool(() => {
    write_file("exam/latin-1.csv", concat(["name,code,answer\nSi", [0xe8], "ge,,\n"]))
    failed = run_command("grade {name}")
    expect failed.exit_code == 2 and failed.stdout == "" and failed.stderr.contains(name)
  })
}

test "--missed lists each cliff's conclusions, with the most missed first" with scenarios {
  with_tool(() => {
    class = """
      name,code,answer
      Seat 1,medium-2027,GLIMKAECJBFDH
      Seat 2,easy-1,DCGFAHBIE
      Seat 3,medium-2027,GLIMKCJBFEADH
      Seat 4,medium-2027,GLIMAKECJBFHD
      Seat 5,,
      Seat 6,Medium-2027,GLIMKACEJBFDH
      Seat 7,medium-2027,LGIMKAECJBFHD
      Seat 8,easy-1,
      Seat 9,easy-1,EDCGAHFBIE

      """
    expect graded(class, "--missed") == """
      Cliff medium-2027: 1 of 5 accepted
        3 against 13. H before D. Dike D cuts dike H (34 m across, 34 m up).
        2 against 8. E before C. Erosion surface C cuts tilted marl I, and siltstone J above it lacks that dip (69 m across, 24 m up).
        1 against 1. G before L. Conglomerate L rests on breccia G (68 m across, 8 m up).
        1 against 7. A before C. Fault A is cut off by erosion surface C (48 m across, 25 m up).

      Cliff easy-1: 1 of 3 accepted

      """
  })
}

test "--missed passes over a student who's marked absent" with scenarios {
  with_tool(() => {
    class = """
      name,code,answer
      Seat 1,easy-1,Absent
      Seat 2,medium-494870,absent
      Seat 3,hard-191078,RHPIONJCMFKDGLAQBE
      Seat 4,hard-191078,absent
      Seat 5,medium-494870,GKHDEBLICFJA
      Seat 6,medium-494870,GKHDJEBLICFA

      """
    expect graded(class, "--missed") == """
      Cliff hard-191078: 0 of 1 accepted
        1 against 13. D before K. The base of siltstone D is stepped across fault K (32 m up on the left, 32 m up on the right). Allowing for its dip, it's lower on the right.

      Cliff medium-494870: 1 of 2 accepted
        1 against 7. J before L. The top of chalk L stays in line across the path of fault J (28 m across, 30 m up).

      """
  })
}

test "--missed prints nothing if nobody sat the exam" with scenarios {
  with_tool(() => {
    expect graded("name,code,answer\n", "--missed") == ""
    expect graded("name,code,answer\nSeat 1,,\n", "--missed") == ""
  })
}
