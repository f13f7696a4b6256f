// The kinds of rock, with patterns after a geologist's usual ones. The patterns alone tell them
// apart, so a sheet survives a black and white copier.
import random
import ./face { Kind }
import ./order { Letter }

// `strokes` is an SVG path in a tile that's `tile_size` square. A stroke with no length is a dot.
pub table Rock   | title: Str       | is_igneous: Bool | color: Str | strokes: Str {
  sandstone      | "Sandstone"      | false            | "#f3d9a0"  | dots
  dune_sandstone | "Dune sandstone" | false            | "#f0b584"  | cross_beds
  siltstone      | "Siltstone"      | false            | "#dcc3a8"  | "M2 4h9m6 0h0M5 12h0m8 0h9M2 20h9m6 0h0"
  shale          | "Shale"          | false            | "#b5c4a8"  | "M1 3h16M0 9h5m8 0h11M1 15h16M0 21h5m8 0h11"
  mudstone       | "Mudstone"       | false            | "#db9c8a"  | "M3 6h5M15 18h5"
  limestone      | "Limestone"      | false            | "#c3dbe6"  | "M0 3h24M0 15h24M6 3v12M18 0v3M18 15v9"
  dolostone      | "Dolostone"      | false            | "#d3c6e0"  | "M0 3h24M0 15h24M10 3l-8 12M22 15l-6 9M16 0l-2 3"
  chalk          | "Chalk"          | false            | "#f8f5ea"  | "M2 8h9m-4.5 0v-4M14 20h9m-4.5 0v-4"
  marl           | "Marl"           | false            | "#d9deb0"  | "M2 6q2.5-4 5 0t5 0M13 18q2.5-4 5 0t5 0"
  conglomerate   | "Conglomerate"   | false            | "#e5b96f"  | pebbles
  breccia        | "Breccia"        | false            | "#cdb08a"  | "M2 9l4-7l5 5zM13 15l9-1l-5 8zM18 6h0M6 18h0"
  rock_salt      | "Rock salt"      | false            | "#f5dcdc"  | "M3 3h5v5h-5zM15 15h5v5h-5z"
  gypsum         | "Gypsum"         | false            | "#e4e4e4"  | "M0 0l24 24M24 0l-24 24M12 0l12 12l-12 12l-12-12z"
  chert          | "Chert"          | false            | "#acd0c6"  | "M1 6q5-4 10 0q-5 4-10 0M13 18q5-4 10 0q-5 4-10 0"
  basalt         | "Basalt"         | true             | "#868b96"  | "M3 3l3 6l3-6M15 6l3 6l3-6M8 16l3 6l3-6"
  granite        | "Granite"        | true             | "#d9777c"  | "M3 5h6m-3-3v6M15 10h6m-3-3v6M7 18h6m-3-3v6"
  diorite        | "Diorite"        | true             | "#74a08c"  | "M3 3l5 5m0-5l-5 5M16 8l5 5m0-5l-5 5M7 16l5 5m0-5l-5 5"
}

pub const tile_size = 24

const dots = "M2 3h0m8-1h0m8 2h0M6 8h0m8 1h0m7 1h0M2 14h0m8 0h0m8 2h0M6 20h0m8 1h0m7 1h0"
const cross_beds = "M0 2q12 14 24 0M-12 14q12 14 24 0q12 14 24 0M12 3h0M3 15h0M21 15h0"
const pebbles = "M2 6a4 3 0 1 0 8 0a4 3 0 1 0-8 0M14 17a3 3 0 1 0 6 0a3 3 0 1 0-6 0M17 5h0M6 17h0"

// Chooses a different rock for each layer and each dike. The choice says nothing about age.
pub fn assign(kinds: [Kind], edit rng: random.Rng) -> Map<Letter, Rock> {
  var unused = Rock.all.map(rock => rock), chosen = Map<Letter, Rock>()
  rng.shuffle(edit unused)
  for letter, kind in kinds {
    if kind is not (:layer | :dike) { continue }
    at = unused.find_where(rock => rock.is_igneous == (kind is :dike))
      else panic("no level has more layers or dikes than there are rocks")
    chosen[letter] = unused.remove(at)
  }

  chosen
}
