// The teacher's key as a page, with each cited contact ringed and numbered on the picture.
import markup
import math { tau }
import vectors { Vec2 }
import unicode/wrapping
import ./face
import ./geometry { Point }
import ./key
import ./picture { left }
import ./puzzle { Puzzle }
import ./svg

const red = "#b3141c"
const row_height = 21
const characters_per_row = 118.0

pub fn draw(made: Puzzle) -> Text {
  var parts: List<Html> = [
    svg.title(left, 48, "Read the Canyon Wall: key"),
    svg.text(left, 76, "Each ring marks the contact behind a numbered conclusion."),
    svg.text_ending_at(left + face.width, 76, "Cliff {made.code}"),
    picture.draw(made),
  ]
  ringed = ringed_places(made)
  for index, place in tag_places(made) {
    parts.push(ring(picture.on_page(ringed[index].at), picture.on_page(place)))
    parts.push(svg.moved(picture.on_page(place), tag(ringed[index].number)))
  }

  var y = picture.bottom + 20
  for section in key.sections(made) {
    y += row_height + 14
    parts.push(svg.heading(left, y, section.heading))
    for paragraph in section.paragraphs {
      var x = left
      if paragraph.number is some(number) {
        parts.push(svg.moved(svg.point(left + 9, y + row_height - 5), tag(number)))
        x += 26
      }

      for row in wrapping.at_spaces(paragraph.words, characters_per_row, word => F64(word.size)) {
        y += row_height
        parts.push(svg.text(x, y, row))
      }
    }
  }

  svg.page("Key to cliff {made.code}", max(y + 40, svg.letter_height), parts)
}

data Ringed { number: Int, at: Point }

fn ringed_places(made: Puzzle) -> List<Ringed> {
  var ringed = List<Ringed>()
  for index, clue in made.conclusions {
    ringed += clue.spots().map(spot => Ringed { number: index + 1, at: spot.at })
  }

  ringed
}

fn tag_places(made: Puzzle) -> List<Point> {
  places_beside(ringed_places(made).map(ringed => ringed.at), made.labels.map(label => label.at))
}

// Puts each number beside its contact, on the side that's farthest from everything else.
fn places_beside(spots: [Point], letters: [Point]) -> List<Point> {
  var places = List<Point>()
  for spot in spots {
    var taken = letters + spots.filter(other => other != spot)
    taken.extend(places)
    around = List.filled_by(16, step => {
      angle = F64(step) * tau / 16.0
      spot + Vec2 { x: angle.cos(), y: angle.sin() }.scale(25.0)
    })

    best = around.max_by(at => room(at, taken)) else panic("there are 16 sides to choose from")
    places.push(best)
  }

  places
}

fn room(at: Point, taken: [Point]) -> F64 {
  var nearest = 2.0 * min(at.y, min(at.x, F64(face.width) - at.x))
  for other in taken { nearest = min(nearest, (other - at).length()) }
  nearest
}

fn ring(contact: Point, tagged: Point) -> Html {
  leader = svg.polyline([contact + (tagged - contact).normalize_or_zero().scale(7.0), tagged])
  circle = svg.moved(contact, "<circle r='7'/>")
  "<g fill='none' stroke='{red}' stroke-width='2'>{circle}<path d='{leader}'/></g>"
}

fn tag(number: Int) -> Html {
  """
    <circle r="9" fill="{red}" stroke="#fff"/>
    <text y="4" text-anchor="middle" font-size="11" font-weight="bold" fill="#fff">{number}</text>
    """
}
