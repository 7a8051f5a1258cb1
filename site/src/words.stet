// How the page names things.

// Walls are lettered A to Z, and then AA, AB and so on.
pub fn wall_mark(id: Int) -> Text {
  letter = "{Char(u8(65 + id % 26))}"
  if id < 26 { letter } else { wall_mark(id / 26 - 1) + letter }
}

expect [0, 25, 26, 27, 702].map(wall_mark) == ["A", "Z", "AA", "AB", "AAA"]

pub fn panel_mark(wall_id: Int, at: Int) -> Text { "{wall_mark(wall_id)}{at + 1}" }

pub fn mm(length: Int) -> Text { "{length.with_commas()} mm" }
