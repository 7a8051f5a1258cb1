// Why a change leaves a wall starting the way that it did.
part of book_match

// If it has a cut panel, it had one already, and still faces as that was cut.
pub spec fn stays_as_cut(was: Wall, now: Wall) -> Bool {
  if now.has_cut_panel() {
    was.has_cut_panel()
      and now.layout.matching == was.layout.matching
      and now.was_cut_turned == was.was_cut_turned
  }
}

// A change to one wall doesn't reach those on its left, which are all that decide its start.
pub proof fn an_uncut_wall_starts_as_it_did(before: Job, after: Job, id: Int) {
  require effects.changes_only_wall(before, after, id), before.walls.has(id), after.walls.has(id)
  require not before.walls[id].has_cut_panel(), not after.walls[id].has_cut_panel()
  require after.walls[id].layout == before.walls[id].layout
  claim starts_turned(after, id) == starts_turned(before, id)

  set = before.set_of(id)
  if set.find(id) is some(position) {
    the_same_row_ends_alike(before.walls, after.walls, set[..position])
  }
}

proof fn the_same_row_ends_alike(a: Map<Int, Wall>, b: Map<Int, Wall>, row: [Int]) {
  require every id in row { a.get(id) == b.get(id) }
  claim ends_as_sliced(a, row) == ends_as_sliced(b, row)

  if row.size > 0 { the_same_row_ends_alike(a, b, row[..row.size - 1]) }
}

proof fn a_kept_row_ends_alike(before: Job, after: Job, id: Int, count: Int) {
  require job.never_turns_a_cut_panel(before, after), keeps_what_faces_go_by(before, after)
  require before.walls.has(id), after.walls.has(id), 0 <= count <= before.set_of(id).size

  spec row = before.set_of(id)[..count]
  claim ends_as_sliced(before.walls, row) == ends_as_sliced(after.walls, row)

  if count > 0 { a_kept_row_ends_alike(before, after, id, count - 1) }
}
