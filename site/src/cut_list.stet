import csv
import ./rules/book_match
import ./rules/job { Job }
import ./rules/progress
import ./words

// The list that goes to the saw. A panel that's held is left off, so it can't be cut by mistake.
pub fn as_csv(job: Job) -> Text {
  // Names are :words, or a spreadsheet would take log 3-14 for a date.
  var sheet = csv.Writer.for_people(',', [:words, :words, :general, :general, :words])
  sheet.write_row(["Panel", "Wall", "Width (mm)", "Height (mm)", "Flitch", "Leaf", "Face"])
  for card in progress.cleared(job) {
    wall = job.walls[card.place.wall]
    leaf = card.panel.leaf else panic("a panel that's cleared has a leaf")
    sheet.write_row([
      words.panel_mark(card.place.wall, card.place.at),
      wall.name,
      "{card.panel.width}",
      "{wall.layout.height}",
      job.flitches[leaf.flitch].name,
      "{leaf.number}",
      words.face(book_match.is_flipped(job, card.place)),
    ])
  }

  // Excel needs the byte-order mark to show accents.
  "\u{feff}{sheet.take_text()}"
}
