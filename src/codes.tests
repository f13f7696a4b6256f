// A sheet's code has to bring back the same cliff. A small change to a measured limit moves so few
// codes that a sample misses them, so these are codes that sit right at each limit.
import crc
import ./helpers { code_of }
import ./puzzle { Code, Puzzle }
import ./sheet

// Sums the picture and the legend.
fn sheet_sum(code: Str) -> u32 {
  page = sheet.draw(Puzzle(code_of(code)))
  crc.crc32(0, page.cut_text("What you may assume").0)
}

// Under each limit, the last code gets another cliff if the limit rises by half a percent, and the
// others do if it falls by as much. If a sum changes, compare the two builds' pictures: unless only
// the style differs, printed codes have lost their meaning.
test sheet_sum {
  // How near one cut has to end to another, to glance off it.
  "medium-222"   => 2764570304
  "medium-1059"  => 1303667179
  "hard-357"     => 2799107495
  "medium-47118" => 752814737
  "medium-80513" => 2585439319

  // The least angle between cuts.
  "hard-27334"   => 1160566017
  "hard-15414"   => 1225733977

  // A label's radius, and the room that it needs in a rock.
  "easy-11410"   => 1743930906
  "easy-39"      => 2268258685

  // How far a label reaches, when it's in the way.
  "easy-2463"    => 3671739129
  "easy-5009"    => 4040558854

  // The gap between a rock's label and another.
  "hard-2271"    => 2073279632
  "hard-1461"    => 4125405042

  // The gap between a line's label and another.
  "medium-47506" => 1870097111
  "hard-36534"   => 1597312560

  // The gap between a line's label and its ends.
  "medium-10349" => 2920074795
  "medium-4715"  => 1749160636

  // The gap between a line's label and other lines.
  "hard-30311"   => 1424251571
  "medium-37381" => 2169042121

  // The spacing of the places that are tried for a line's label.
  "medium-34626" => 3296955961
  "medium-7078"  => 2735244522

  // The spacing of the places that are tried for a ring.
  "medium-16757" => 2933650477
  "medium-10490" => 1514734618

  // The room around a plain contact.
  "easy-30135"   => 1282204757
  "easy-7080"    => 2098567863

  // How much of a cut dike has to show on each side.
  "hard-6739"    => 233900756
  "hard-25931"   => 3919352138

  // How much of a cut fault has to.
  "medium-49051" => 2690583226
  "medium-26945" => 4183133475
}
