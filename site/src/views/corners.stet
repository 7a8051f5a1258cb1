// The walls that a wall meets, and joining and parting them.
import icons { Icon }
import widgets/dialog
import ../other_tab { check_stake_or_warn }
import ../rules/book_match
import ../rules/job { Job }
import ../rules/trial { Trial }
import ../screen
import ../shop
import ../words
import ./face_warning { FaceWarning }

pub view Corners(id: Int) {
  <div class="corners">
    if shop.job.joins.left_of(id) is some(left) {
      <Corner left={left} right={id}>"Left end meets {words.wall_title(shop.job, left)}"</Corner>
    }
    if shop.job.joins.right_of(id) is some(right) {
      <Corner left={id} right={right}>"Right end meets {words.wall_title(shop.job, right)}"</Corner>
    } else if shop.job.walls.size > 1 {
      <button class="ghost small" on.click={screen.open(:join(id))}>
        <Icon name={icons.link}/>"Join its right end…"
      </button>
    }
  </div>
  <MirrorWarning job={shop.job} id={id}/>
}

// Names the corners of a wall's set where the book match can't run on.
view MirrorWarning(job: Job, id: Int) {
  warning = words.unmirrored(job, book_match.unmirrored(job, id), "doesn't") else return

  <p class="alert warning unmirrored" role="status">{warning}</p>
}

view Corner(left: Int, right: Int, children: view()) {
  <p>
    <span class="meets">children()</span>
    <button
      class="ghost small"
      aria-label="Part {words.wall_mark(left)} from {words.wall_mark(right)}"
      on.click={part(left, right)}
    >
      <Icon name={icons.unlink}/>"Part…"
    </button>
  </p>
}

action part(left: Int, right: Int) {
  skip if running

  opened_on = copy shop.current
  (title, detail) = question(shop.job, left, right)
  is_sure =
    await dialog.confirm(title, detail: detail, accept: "Part the corner", is_destructive: true)

  // Parting undoes no work, but its question can't follow the job once it's shown. So the stake is
  // the wording, and a yes only counts if the same walls, panels and corners would be named now.
  if is_sure and check_stake_or_warn(opened_on, job => question(job, left, right)) {
    shop.part(left, right)
  }
}

// The question's title, and its detail.
fn question(job: Job, left: Int, right: Int) -> (Text, Text) {
  var detail = "The match at this corner will no longer be kept. No leaf or card moves."
  if face_warning.of_trying(job, it => it.part(left, right)) is some(warning) {
    detail.add(" {warning}")
  }

  ("Part {words.wall_title(job, left)} from {words.wall_title(job, right)}?", detail)
}

// Every other wall is listed, so that one that can't be joined comes with its reason.
pub view JoinDialog(id: Int) {
  var opened_on = shop.current
  live others = shop.job.walls.keys().filter(other => other != id)
  var right = @others.first_where(other => try_join(shop.job, id, other) is :accepted(_))
    else @others.first()
    else id
  live outcome = try_join(shop.job, id, @right)

  // Nothing is at stake, since a join moves no leaf or card, and its warnings follow the job.
  fn join() {
    if check_stake_or_warn(@opened_on, other_tab.nothing) and shop.join(id, @right) {
      screen.close()
    }
  }

  <dialog.Dialog aria-label="Join two walls" on.close={screen.close()}>
    <h2>"Join {words.wall_title(shop.job, id)} to the next wall"</h2>
    <form on.submit={join()}>
      <label>
        "Wall on its right"
        <select value={edit @right}>
          for other in @others {
            <option value={other}>{words.wall_title(shop.job, other)}</option>
          }
        </select>
      </label>
      <p class="alert" class.warning={@outcome is :refused(_)} role="status">
        if @outcome is :refused(reason) {
          {words.explain(reason)}
        } else {
          "They'll be one set, which shares a run of leaves and is finished together. No leaf or card moves."
        }
      </p>
      if @outcome is :accepted(job) {
        <FaceWarning warning={face_warning.of_panels(shop.job, job)}/>
        <MirrorWarning job={job} id={id}/>
      }
      <footer>
        <button type="button" class="ghost" on.click={screen.close()}>"Cancel"</button>
        <button class="primary" disabled={@outcome is :refused(_)}>"Join"</button>
      </footer>
    </form>
  </dialog.Dialog>
}

fn try_join(job: Job, left: Int, right: Int) -> Trial { trial.of(job, it => it.join(left, right)) }
