// Panel widths as they're written along a drawing, such as "400 + 6 x 750 + 400".
import ./rules/drawing { max_panels }
import ./rules/panel { Length }

pub fn parse(text: Str) -> List<Length>? {
  var widths = List<Length>()
  for term in text.lower_ascii().replace("×", "x").split('+') {
    (count, width) = try parse_term(term)
    if not 1 <= count <= max_panels - widths.size { return none }
    widths.grow_by(count, width)
  }

  widths
}

fn parse_term(term: Str) -> (Int, Length)? {
  (before, after) = term.cut('x')
  count = if after is none { 1 } else { try before.trim().to_int() }
  (count, try Length.of(try (after else before).trim().to_int()))
}

pub fn write(widths: [Length]) -> Text {
  var terms = List<Text>(), count = 0
  for at, width in widths {
    count += 1
    if widths.get(at + 1) == width { continue }
    terms.push(if count == 1 { "{width}" } else { "{count} x {width}" })
    count = 0
  }

  terms.join(" + ")
}

expect parse("400+2 × 750 + 1X9") == [400, 750, 750, 9]
expect write([400, 750, 750, 400]) == "400 + 2 x 750 + 400"

test "what isn't a list of widths is refused" {
  expect parse(each("", "600 +", "1,200", "600 600", "0 x 600", "600.5", "-600", "40 x 600 + 600"))
    is none
}

test "widths read back as they were written" (widths: List<Length>) {
  expect parse(write(widths)) == if 1 <= widths.size <= 40 { some(widths) } else { none }
}
