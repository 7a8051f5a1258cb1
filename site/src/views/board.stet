// A column for each stage, with a card for each panel.
import icons { Icon }
import extra/sortable
import ../rules/book_match
import ../rules/panel { Place, Stage }
import ../rules/progress { Card }
import ../shop
import ../words
import ./panel_menu { PanelMenu }
import ./veneer { Veneer }

pub view Board(wall_id: Int) {
  var is_one_wall = false
  live cards = shop.cards.filter(card => not @is_one_wall or card.place.wall == wall_id)
  live columns = Stage.all.map(stage => @cards.filter(card => card.panel.stage == stage))
  live board = sortable.board(
    @columns,
    card => card.place,
    card => words.mark(card.place),
    on.move: drop(value),
  )

  <section class="board" aria-label="Board">
    <header class="heading">
      <h2>"Board"</h2>
      <p class="muted">"Drag a card to its next stage, or press its button."</p>
      <label>
        <input type="checkbox" role="switch" checked={edit @is_one_wall}/>
        "Only wall {words.wall_mark(wall_id)}"
      </label>
    </header>
    <div class="stages" tabindex="-1">
      for index, stage in Stage.all key stage {
        <div class="stage" id="stage-{stage.name}">
          <h3>{stage.label} <span class="count">"{@columns[index].size}"</span></h3>
          <sortable.Column board={@board} index={index} label={stage.label} class="cards">
            view row(card) { <PanelCard card={card}/> }
          </sortable.Column>
        </div>
      }
    </div>
  </section>
}

// Cards always keep the order of their wall, so only the column that one is dropped in matters.
fn drop(move: sortable.Move<Place>) {
  if move.to.list != move.from.list { shop.move(move.id, Stage.all[move.to.list]) }
}

view PanelCard(card: Card) {
  wall = shop.job.walls.get(card.place.wall) else return
  mark = words.mark(card.place)

  <article class="panel-card">
    <div class="swatch">
      if card.panel.leaf is some(leaf) and shop.job.flitch_of(wall) is some(flitch) {
        <Veneer leaf={leaf} flitch={flitch} is_turned={book_match.is_turned(shop.job, card.place)}/>
      }
    </div>
    <div class="facts">
      <div class="title">
        <strong>{mark}</strong>
        if card.panel.leaf is some(leaf) { <span class="leaf-number">"leaf {leaf.number}"</span> }
      </div>
      <small>
        "{card.panel.width} × {wall.layout.height}"
        if card.panel.is_remake { <b class="wary">" Remake"</b> }
      </small>
      if card.hold is some(refusal) {
        <p class="hold" class.misfit={refusal is :misfit(_)}>
          <Icon name={icons.lock}/>{words.hold(refusal)}
        </p>
      } else if card.panel.stage.next() is some(next) {
        verb = if next == :finished { "Finish set" } else { next.verb }
        <button class="small" aria-label="{verb} {mark}" on.click={shop.move(card.place, next)}>
          {verb}<Icon name={icons.arrow_right}/>
        </button>
      } else {
        <p class="done"><Icon name={icons.check}/>"On the wall"</p>
      }
    </div>
    <PanelMenu class="ghost icon small more" purpose="More for" place={card.place}>
      <Icon name={icons.ellipsis}/>
    </PanelMenu>
  </article>
}
