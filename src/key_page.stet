// The teacher's key as a page, with each cited contact ringed and numbered on the picture.
import markup
import math { tau }
import vectors { Vec2 }
import unicode/wrapping
import ./clues
import ./face
import ./geometry { Point }
import ./key
import ./picture { left }
import ./puzzle { Invention, Puzzle }
import ./svg
import ./labels

const red = "#b3141c"
const ring_radius = clues.least_room  // So the ring around a plain contact holds nothing else.
const tag_radius = 9.0
const row_height = 21
const characters_per_row = 118.0

pub fn draw(invention: Invention, given: Size = 0) -> Text {
  made = invention.puzzle
  var parts: List<Html> = [
    svg.title(left, 48, "Read the Canyon Wall: key"),
    svg.text(left, 76, "Each ring marks the contact behind a numbered conclusion."),
    svg.text_ending_at(left + face.width, 76, "Cliff {made.code}"),
    picture.draw(made),
  ]
  ringed = ringed_places(made)
  for index, place in tag_places(made) {
    parts.push(ring(picture.on_page(ringed[index].at), picture.on_page(place)))
    parts.push(svg.moved(picture.on_page(place), tag(ringed[index].number)))
  }

  var y = picture.bottom + 20
  for section in key.sections(invention, given) {
    y += row_height + 14
    parts.push(svg.heading(left, y, section.heading))
    for paragraph in section.paragraphs {
      var x = left
      if paragraph.number is some(number) {
        middle = Vec2 { x: F64(left) + tag_radius, y: F64(y + row_height - 5) }
        parts.push(svg.moved(middle, tag(number)))
        x += 26
      }

      for row in wrapping.at_spaces(paragraph.words, characters_per_row, word => F64(word.size)) {
        y += row_height
        parts.push(svg.text(x, y, row))
      }
    }
  }

  svg.page("Key to cliff {made.code}", max(y + 40, svg.letter_height), parts)
}

data Ringed { number: Int, at: Point }

fn ringed_places(made: Puzzle) -> List<Ringed> {
  var ringed = List<Ringed>()
  for index, clue in made.conclusions {
    ringed += clue.spots().map(spot => Ringed { number: index + 1, at: spot.at })
  }

  ringed
}

fn tag_places(made: Puzzle) -> List<Point> {
  places_beside(ringed_places(made).map(ringed => ringed.at), made.labels.map(label => label.at))
}

// A number's place, and the contact that its leader runs to.
data Callout { spot: Point, at: Point }

// This clears a ring or another number too, since those are smaller than letters.
const least_gap = labels.radius + tag_radius

// Puts each number where it covers nothing. Of such places it prefers one whose leader crosses
// nothing, then the closest, and then the side that's farthest from everything else.
fn places_beside(spots: [Point], letters: [Point]) -> List<Point> {
  var placed = List<Callout>()
  for spot in spots {
    taken = letters + spots.filter(other => other != spot) + placed.map(callout => callout.at)
    free = callouts_around(spot).filter(callout => {
      inset(callout.at) >= 1.0 and gap(callout.at, taken) >= least_gap
    })

    best = free.max_by(callout => {
      is_tangled =
        taken.any(other => callout.crosses(other)) or placed.any(other => other.crosses(callout.at))
      room = min(gap(callout.at, taken), 2.0 * inset(callout.at))
      (not is_tangled, -(callout.at - spot).length().round(), room)
    }) else panic("a key has too few letters and numbers to fill all the places around a ring")

    placed.push(best)
  }

  placed.map(callout => callout.at)
}

// A longer leader has more sides to choose from, since it may have to pass between two letters.
fn callouts_around(spot: Point) -> List<Callout> {
  var callouts = List<Callout>()
  for reach in 25..=145 by 10 {
    sides = if reach == 25 { 16 } else { 64 }
    callouts += List.filled_by(sides, side => {
      angle = F64(side) * tau / F64(sides)
      Callout { spot, at: spot + Vec2 { x: angle.cos(), y: angle.sin() }.scale(F64(reach)) }
    })
  }

  callouts
}

// Whether the leader runs through a letter, a number or a ring that's clear of its own ring.
fn Callout.crosses(self, mark: Point) -> Bool {
  (mark - @spot).length() >= 2.0 * ring_radius
    and geometry.distance_to_stroke(mark, @spot, @at) < ring_radius
}

fn gap(at: Point, taken: [Point]) -> F64 {
  geometry.least_distance(taken, other => (other - at).length())
}

// How far a place is inside the sides and the bottom of the frame.
fn inset(at: Point) -> F64 { min(at.y, min(at.x, F64(face.width) - at.x)) }

fn ring(contact: Point, tagged: Point) -> Html {
  leader =
    svg.polyline([contact + (tagged - contact).normalize_or_zero().scale(ring_radius), tagged])
  circle = svg.moved(contact, "<circle r='{svg.number(ring_radius)}'/>")
  "<g fill='none' stroke='{red}' stroke-width='2'>{circle}<path d='{leader}'/></g>"
}

fn tag(number: Int) -> Html {
  """
    <circle r="{svg.number(tag_radius)}" fill="{red}" stroke="#fff"/>
    <text y="4" text-anchor="middle" font-size="11" font-weight="bold" fill="#fff">{number}</text>
    """
}
