// The list of walls, and the sheet for the one that's chosen.
import icons { Icon }
import widgets/tabs
import ../rules/book_match
import ../rules/matched_set
import ../rules/progress
import ../screen
import ../shop
import ../words
import ./elevation { Faces }
import ./sheet { Sheet }

pub view Walls(id: Int) {
  <div class="walls">
    <div class="rail">
      <tabs.Tabs
        id="walls"
        class="wall-tabs"
        aria-label="Walls"
        is_vertical
        items={matched_set.all(shop.job).flat_map(set => set.walls)}
        selected={id}
        on.select={screen.choose_wall(value)}
      >
        view label(each) { <WallTab id={each}/> }
      </tabs.Tabs>
      <button class="ghost add" on.click={screen.open(:drawing(none))}>
        <Icon name={icons.plus}/>"Add a wall"
      </button>
    </div>
    <tabs.Panel id="walls" class="wall-panel">
      if shop.job.walls.get(id) is some(wall) { <Sheet key={id} id={id} wall={wall}/> }
    </tabs.Panel>
  </div>
}

view WallTab(id: Int) {
  wall = shop.job.walls.get(id) else return
  step = progress.next_step(shop.job, id)
  neighbors = [shop.job.joins.left_of(id), shop.job.joins.right_of(id)].filter_map(it => it)

  <div class="thumbnail">
    <Faces
      wall={wall}
      flitch={shop.job.flitch_of(wall)}
      starts_turned={book_match.starts_turned(shop.job, id)}
    />
  </div>
  <div class="caption">
    <strong>{words.wall_title(shop.job, id)}</strong>
    // A misfit matters more than the next step, even if it was found after the cutting.
    if wall.excess() is some(excess) and not wall.fits() {
      <small class="bad">{words.hold(:misfit(excess))}</small>
    } else {
      <small class.wary={step is :held(_)} class.good={step is :done}>
        {words.next_step(step)}
      </small>
    }
    if not neighbors.is_empty() {
      <span class="neighbors">
        <Icon name={icons.link}/>"Meets {words.series(neighbors.map(words.wall_mark))}"
      </span>
    }
  </div>
}
