// Which letters `--given` prints in a sheet's first boxes.
import ./helpers { code_of }
import ./order
import ./puzzle { Puzzle }

fn head_start_on(code: Str, wanted: Size) -> Text {
  Puzzle(code_of(code)).head_start(wanted).map(order.name).join("")
}

expect head_start_on("easy-1", 0) == ""
expect head_start_on("easy-1", 2) == "DC"

test "a head start leaves two boxes, though the rock settles all seven" {
  expect head_start_on("easy-6", each(5, 6, 7, 99)) == "BCADG"
}

test "a head start stops at a box that more than one event could fill" {
  expect head_start_on("easy-1", each(3, 4, 7, 99)) == "DCG"

  // Fault M really came sixth, but may be put fourth.
  expect head_start_on("medium-222", 5) == "KBF"
}
