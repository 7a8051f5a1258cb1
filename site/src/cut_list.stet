import csv
import ./rules/book_match
import ./rules/job { Job }
import ./rules/progress
import ./words

// The list that goes to the saw. A panel that's held is left off, so it can't be cut by mistake.
pub fn as_csv(job: Job) -> Text {
  var sheet = csv.Writer.for_people(',')
  sheet.write_row(["Panel", "Wall", "Width (mm)", "Height (mm)", "Flitch", "Leaf", "Face"])
  for card in progress.cleared(job) {
    wall = job.walls[card.place.wall]
    leaf = card.panel.leaf else panic("a panel that's cleared has a leaf")
    flitch = job.flitches[leaf.flitch]
    cells: List<Text> = [
      words.mark(card.place),
      wall.name,
      "{card.panel.width}",
      "{wall.layout.height}",
      flitch.name,
      "{leaf.number}",
      words.face(book_match.is_turned(job, card.place)),
    ]

    // Only this way of writing a row takes a format for each cell. It has no nulls.
    formats = [:general, format_of(wall.name), :general, :general, format_of(flitch.name)]
    sheet.write_row_with_nulls(cells, [], kinds: formats)
  }

  // Excel needs the byte-order mark to show accents.
  "\u{feff}{sheet.take_text()}"
}

// A spreadsheet would take log 3-14 or Mar-12 for a date. As :words only the first gets a '.
fn format_of(name: Str) -> csv.ColumnFormat {
  if is_month_and_number(name.lower_ascii()) { :codes } else { :words }
}

const months: List<Text> = [
  "january", "february", "march", "april", "may", "june", "july", "august", "september", "october",
  "november", "december",
]

const spellings: List<Text> = months + months.map(month => Text(month.first_bytes(3))) + ["sept"]

fn is_month_and_number(name: Str) -> Bool {
  spellings.any(month => {
    ["", " ", "-", "/"].any(between => {
      is_number(name.strip_prefix(month)?.strip_prefix(between))
        or is_number(name.strip_suffix(month)?.strip_suffix(between))
    })
  })
}

fn is_number(text: Str?) -> Bool {
  text is some(digits) and not digits.is_empty() and digits.bytes.all(byte => byte.is_digit())
}
