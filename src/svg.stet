// Pieces of an SVG page. Places are in the page's units, with y downward.
import markup
import vectors { Vec2 }
import ./geometry { Point }

pub fn number(value: F64) -> Text { value.to_fixed(2).without_trailing_zeros() }

pub fn point(x: Int, y: Int) -> Point { Vec2 { x: F64(x), y: F64(y) } }

// Returns path data for a line through the points.
pub fn polyline(points: [Point]) -> Text {
  "M" + points.map(at => "{number(at.x)} {number(at.y)}").join("L")
}

pub fn moved(to: Point, content: Html) -> Html {
  "<g transform='translate({number(to.x)} {number(to.y)})'>{content}</g>\n"
}

pub fn text(x: Int, y: Int, words: Str) -> Html { "<text x='{x}' y='{y}'>{words}</text>\n" }

pub fn text_ending_at(x: Int, y: Int, words: Str) -> Html {
  "<text x='{x}' y='{y}' text-anchor='end'>{words}</text>\n"
}

pub fn heading(x: Int, y: Int, words: Str) -> Html {
  "<text x='{x}' y='{y}' font-size='16' font-weight='bold'>{words}</text>\n"
}

pub fn title(x: Int, y: Int, words: Str) -> Html {
  "<text x='{x}' y='{y}' font-size='26' font-weight='bold'>{words}</text>\n"
}

pub const page_width = 900
pub const letter_height = 1164  // This gives a page the shape of letter paper.

pub fn page(title: Str, height: Int, content: [Html]) -> Text {
  document: Html = """
    <svg xmlns="http://www.w3.org/2000/svg" viewBox="0 0 {page_width} {height}"
      font-family="Helvetica, Arial, sans-serif" font-size="14" fill="#1d1a17"
      stroke-linejoin="round">
    <title>{title}</title>
    <rect width="100%" height="100%" fill="#fff"/>
    {content}</svg>

    """
  document.xml()
}
