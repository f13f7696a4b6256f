import server/scenarios { run_command, write_file }
import ../main { printed, with_tool }

const scores_heading = "name,code,score,out_of,percent,lost,against,unknown\n"

fn graded(class: Str, options: Str = "") -> Text {
  write_file("class.csv", class)
  printed("grade class.csv {options}")
}

fn complaints(class: Str) -> Text {
  write_file("class.csv", class)
  result = run_command("grade class.csv")
  expect result.exit_code == 2 and result.stdout == ""
  result.stderr
}

test "grade takes a point for each event that's out of order" with scenarios {
  with_tool(() => {
    class = """
      name,code,answer
      Seat 1,easy-1,DCGAHFBIE
      Seat 2,easy-1,DCGFAHBIE
      Seat 3,easy-1,DCGAHBIEF
      Seat 4,easy-1,EDCGAHFBI
      Seat 5,easy-1,DCFGAHBIE
      Seat 6,easy-1,CDGAHFBEI
      Seat 7,easy-1,EIBFHAGCD

      """
    expect graded(class) == """
      name,code,score,out_of,percent,lost,against,unknown
      Seat 1,easy-1,9,9,100,,,
      Seat 2,easy-1,9,9,100,,,
      Seat 3,easy-1,8,9,89,F,6,
      Seat 4,easy-1,8,9,89,E,9,
      Seat 5,easy-1,8,9,89,F,4,
      Seat 6,easy-1,7,9,78,C E,1 9,
      Seat 7,easy-1,2,9,22,A B C D E G I,1 2 3 4 5 6 7 8 9,

      """
  })
}

test "grade scores letters that are left out, repeated or unknown" with scenarios {
  with_tool(() => {
    class = """
      name,code,answer
      Seat 1,easy-1,DCG
      Seat 2,easy-1,GD
      Seat 3,easy-1,DCGAHFBID
      Seat 4,easy-1,DCGAHFBIEZ
      Seat 5,easy-1,DCGAHPBIE
      Seat 6,easy-1,
      Seat 7,,
      Seat 8,easy-1,ZXZ
      Seat 9,easy-1,DDCGAHFBIE

      """
    expect graded(class) == """
      name,code,score,out_of,percent,lost,against,unknown
      Seat 1,easy-1,3,9,33,A B E F H I,,
      Seat 2,easy-1,1,9,11,A B C D E F H I,,
      Seat 3,easy-1,7,9,78,D E,,
      Seat 4,easy-1,8,9,89,,,Z
      Seat 5,easy-1,8,9,89,F,,P
      Seat 6,easy-1,0,9,0,A B C D E F G H I,,
      Seat 7,,,,,,,
      Seat 8,easy-1,0,9,0,A B C D E F G H I,,X Z
      Seat 9,easy-1,8,9,89,D,,

      """
  })
}

test "grade scores each row by its own cliff" with scenarios {
  with_tool(() => {
    class = """
      name,code,answer
      Seat 1,medium-2027,GLIMAKECJBFHD
      Seat 2,medium-2027,GLIMKCJBFEADH
      Seat 3,hard-305,DROKGCMBNAPEQFHJLI
      Seat 4,hard-305,DROCMNAPEHJLBQGKFI
      Seat 5,hard-305,ILJHQFEPANBKGMCORD
      Seat 6,hard-305,ABCDEFGHIJKLMNOPQR
      Seat 7,medium-55215,GHJLDICMKBAEF
      Seat 8,hard-2,IMNJOECBAF

      """
    expect graded(class) == """
      name,code,score,out_of,percent,lost,against,unknown
      Seat 1,medium-2027,13,13,100,,,
      Seat 2,medium-2027,10,13,77,A D E,7 8 13,
      Seat 3,hard-305,18,18,100,,,
      Seat 4,hard-305,13,18,72,B F G K Q,8 9 10 16 17,
      Seat 5,hard-305,3,18,17,A B C D E F H I J L N O P Q R,1 2 3 4 5 6 7 8 9 10 11 12 13 14 15 16 17 18 19 20,
      Seat 6,hard-305,7,18,39,A B C E F H I J L O R,2 3 4 5 7 11 13 17 20,
      Seat 7,medium-55215,13,13,100,,,
      Seat 8,hard-2,10,16,63,D G H K L P,,

      """
  })
}

test "grade gives no score to a student who's marked absent" with scenarios {
  with_tool(() => {
    class = """
      name,code,answer
      Seat 1,easy-1,DCGAHFBIE
      Seat 2,easy-1,absent
      Seat 3,, ABSENT 
      Seat 4,easy-1,
      Seat 5,hard-3,Absent
      Seat 6,medium-494870,GKHDEBLICFJA
      Seat 7,medium-494870,GKHDEBJLICFA
      Seat 8,easy-17,IEBCDGFAH
      Seat 9,medium-57,HJKAEIBCLGMFD

      """
    expect graded(class) == """
      name,code,score,out_of,percent,lost,against,unknown
      Seat 1,easy-1,9,9,100,,,
      Seat 2,,,,,,,
      Seat 3,,,,,,,
      Seat 4,easy-1,0,9,0,A B C D E F G H I,,
      Seat 5,,,,,,,
      Seat 6,medium-494870,11,12,92,J,7,
      Seat 7,medium-494870,12,12,100,,,
      Seat 8,easy-17,8,9,89,C,4,
      Seat 9,medium-57,12,13,92,F,13,

      """
  })
}

test "grade scores A B S E N T as letters, and prints a formula as a name" with scenarios {
  with_tool(() => {
    class = """
      name,code,answer
      Seat 1,easy-6,A B S E N T
      Seat 2,easy-6,ABSENT
      =1+1,easy-6,BCADGEF

      """
    expect graded(class) == """
      name,code,score,out_of,percent,lost,against,unknown
      Seat 1,easy-6,2,7,29,A C D F G,,N S T
      Seat 2,,,,,,,
      =1+1,easy-6,7,7,100,,,

      """
  })
}

test "grade reads what a spreadsheet saves" with scenarios {
  with_tool(() => {
    rows: List<Text> = [
      "\u{feff}Answer,Period, NAME ,Code",
      `"d, c, g, f, a, h, b, i, e",3,"Seat 1, front",Easy-1`,
      ",,,",
      "",
      `G-L-I-M-K-A-E-C-J-B-F-D-H,3,"Siège ""2""", medium-2027 `,
      `D C G A H B F I E,4,"Seat 1, front",easy-01`,
    ]

    scores: List<Text> = [
      `"Seat 1, front",easy-1,9,9,100,,,`,
      `"Siège ""2""",medium-2027,12,13,92,D,13,`,
      `"Seat 1, front",easy-1,8,9,89,B,6,`,
    ]

    expect graded(rows.join("\r\n")) == scores_heading + scores.join("\n") + "\n"
  })
}

test "a name is quoted only for a comma, a quote or a line break" with scenarios {
  name = each("\"A\nB\"", "\"A\rB\"", "\"A\r\nB\"", "O'Hara; Jo", "=A1", "\u{feff}Ann")
  with_tool(() => {
    expect graded("name,code,answer\n{name},,\n") == "{scores_heading}{name},,,,,,,\n"
  })
}

test "with no students, the scores are just their heading" with scenarios {
  with_tool(() => { expect graded("name,code,answer\n") == scores_heading })
}

test "a bad row or heading stops the whole class from being graded" with scenarios {
  with_tool(() => {
    good_start = "name,code,answer\nSeat 1,easy-1,DCGAHFBIE\n"
    expect complaints("{good_start}\nSeat 2,easy-1,D,C,G,A,H,F,B,I,E\n")
      == "canyon: row 4: it has 11 cells, but the heading has 3\n"
    expect complaints("{good_start}\"Seat 2,,\n")
      == "canyon: broken CSV: a quote isn't closed, on line 3\n"
    expect complaints("name,answer\nSeat 1,DCGAHFBIE\n") == "canyon: the code column is missing\n"

    class = """
      name,code,answer
      Seat 1,easy-1,DCG4HFBIE
      Seat 2,easy-1,DCGAHFBIE
      Seat 3,eazy-1,DCGAHFBIE

      """
    expect complaints(class) == """
      canyon: row 2: the answer must be a list of letters, such as C A B
      canyon: row 4: the code must be a sheet's code, such as medium-4711

      """
  })
}

test "a bad code stops the class from being graded, even beside the word absent" with scenarios {
  with_tool(() => {
    expect complaints("name,code,answer\nSeat 1,easy-6,BCADGEF\nSeat 2,eazy-6,absent\n")
      == "canyon: row 3: the code must be a sheet's code, such as medium-4711\n"
  })
}

test "a class's file that can't be read is reported" with scenarios {
  name = each("missing.csv", "exam", "exam/latin-1.csv")
  with_tool(() => {
    write_file("exam/latin-1.csv", concat(["name,code,answer\nSi", [0xe8], "ge,,\n"]))
    failed = run_command("grade {name}")
    expect failed.exit_code == 2 and failed.stdout == "" and failed.stderr.contains(name)
  })
}

test "--missed lists each cliff's conclusions, with the most missed first" with scenarios {
  with_tool(() => {
    class = """
      name,code,answer
      Seat 1,medium-2027,GLIMKAECJBFDH
      Seat 2,easy-1,DCGFAHBIE
      Seat 3,medium-2027,GLIMKCJBFEADH
      Seat 4,medium-2027,GLIMAKECJBFHD
      Seat 5,,
      Seat 6,Medium-2027,GLIMKACEJBFDH
      Seat 7,medium-2027,LGIMKAECJBFHD
      Seat 8,easy-1,
      Seat 9,easy-1,EDCGAHFBIE

      """
    expect graded(class, "--missed") == """
      Cliff medium-2027: 1 of 5 accepted
        3 against 13. H before D. Dike D cuts dike H (34 m across, 34 m up).
        2 against 8. E before C. Erosion surface C cuts tilted marl I, and siltstone J above it lacks that dip (69 m across, 24 m up).
        1 against 1. G before L. Conglomerate L rests on breccia G (68 m across, 8 m up).
        1 against 7. A before C. Fault A is cut off by erosion surface C (48 m across, 25 m up).

      Cliff easy-1: 1 of 3 accepted

      """
  })
}

test "--missed passes over a student who's marked absent" with scenarios {
  with_tool(() => {
    class = """
      name,code,answer
      Seat 1,easy-1,Absent
      Seat 2,medium-494870,absent
      Seat 3,hard-191078,RHPIONJCMFKDGLAQBE
      Seat 4,hard-191078,absent
      Seat 5,medium-494870,GKHDEBLICFJA
      Seat 6,medium-494870,GKHDJEBLICFA

      """
    expect graded(class, "--missed") == """
      Cliff hard-191078: 0 of 1 accepted
        1 against 13. D before K. The base of siltstone D is stepped across fault K (32 m up on the left, 32 m up on the right). Allowing for its dip, it's lower on the right.

      Cliff medium-494870: 1 of 2 accepted
        1 against 7. J before L. The top of chalk L stays in line across the path of fault J (28 m across, 30 m up).

      """
  })
}

test "--missed prints nothing if nobody sat the exam" with scenarios {
  with_tool(() => {
    expect graded("name,code,answer\n", "--missed") == ""
    expect graded("name,code,answer\nSeat 1,,\n", "--missed") == ""
  })
}
