// Every panel in one table, and the cut list.
import browser
import fields
import icons { Icon }
import extra/data_table { DataTable, column }
import ../cut_list
import ../rules/book_match
import ../rules/job { Job }
import ../rules/panel { Stage }
import ../rules/progress { Card }
import ../shop
import ../words

data Row {
  mark: Text,
  wall: Text,
  width: Int,
  height: Int,
  flitch: Text,
  leaf: Int?,
  face: Text,
  stage: Stage,
  hold: Text,
}

Row is fields.Fields

fn row_for(job: Job, card: Card) -> Row {
  wall = job.walls[card.place.wall]
  Row {
    mark: words.mark(card.place),
    wall: wall.name,
    width: card.panel.width,
    height: wall.layout.height,
    flitch: job.flitch_of(wall)?.name else "",
    leaf: card.panel.leaf?.number,
    face: if card.panel.leaf is none {
      ""
    } else {
      words.face(book_match.is_turned(job, card.place))
    },
    stage: card.panel.stage,
    hold: card.hold.map(words.hold) else "",
  }
}

pub view Schedule() {
  live columns = [
    column("mark", "Panel"),
    column("wall", "Wall", filter: true),
    column("width", "Width (mm)"),
    column("height", "Height (mm)"),
    column("flitch", "Flitch"),
    column("leaf", "Leaf"),
    column("face", "Face"),
    column("stage", "Stage", filter: true),
    column("hold", "Hold"),
  ]
  live rows = shop.cards.map(card => row_for(shop.job, card))
  live panels = data_table.table(@rows, row => row.mark, @columns)
  live cleared_count = progress.cleared(shop.job).size

  <header class="heading">
    <h2>"Schedule"</h2>
    <p class="muted">
      "Cleared for the saw: {words.panels(@cleared_count)}. The cut list has only those."
    </p>
    <button
      class="primary"
      disabled={@cleared_count == 0}
      on.click={Files.download(File([cut_list.as_csv(shop.job)], "cut-list.csv"))}
    >
      <Icon name={icons.download}/>"Download cut list"
    </button>
  </header>
  <section class="paper" style.padding="1rem">
    <DataTable table={@panels} label="Panels" empty="No walls have been drawn yet."/>
  </section>
}
