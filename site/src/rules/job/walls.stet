// Adding, removing, redrawing and measuring a wall.
part of job

pub fn Job.add_wall(edit self, name: Str, drawing: Drawing) -> Int {
  claim not (old @walls).has(result) and @walls.get(result) == Wall(name, drawing)
  claim changes_only_wall(old self, self, result)

  @walls[@next_wall] = Wall(name, drawing)
  @next_wall += 1
  proof corner.a_new_wall_keeps_the_match(@joins, @next_wall - 1, old @walls, @walls, @flitches)
  @next_wall - 1
}

pub fn Job.remove_wall(edit self, id: Int) {
  claim succeeds
    == ((old @walls).get(id) is some(was)
      and (old @joins).set_of(id).size == 1
      and every panel in was.panels { not panel.is_cut() })
  claim if fails { identical(self, old self) } else { not @walls.has(id) }
  claim changes_only_wall(old self, self, id)

  wall = @walls.get(id) else fail Refusal.gone
  if wall.panels.find_where(panel => panel.is_cut()) is some(at) { fail Refusal.already_cut(at) }
  if @joins.set_of(id).size > 1 { fail Refusal.wall_joined }
  @walls.retain((other, _) => other != id)
  proof corner.other_sets_stay_matched(@joins, id, old @walls, @walls, @flitches)
}

// Whether the wall's corner would still match, if it had this many panels.
spec fn may_end_after(job: Job, id: Int, count: Int) -> Bool {
  if job.joins.right_of(id) is some(next) {
    last = job.walls.get(id)?.panels.get(count - 1)?.leaf
    shows_no_jump(last, job.walls.get(next)?.leftmost().leaf, job.flitches)
  }
}

pub fn Job.redraw(edit self, id: Int, name: Str, drawing: Drawing) {
  claim succeeds
    == ((old @walls).get(id) is some(was)
      and may_redraw(was, drawing)
      and may_end_after(old self, id, drawing.widths.size))
  claim if fails { identical(self, old self) }
  claim if succeeds {
    effects.is_redrawn((old @walls)[id], @walls[id], name, drawing)
  }

  claim changes_only_wall(old self, self, id)

  var wall = copy (@walls.get(id) else fail Refusal.gone)
  had = wall.veneer(@flitches)
  wall.redraw(name, drawing)
  proof corner.each_set_is_matched(@joins, @walls, @flitches, id)
  if @joins.right_of(id) is some(next) { check_corner(wall, @walls[next], @flitches) }

  // The panels that were removed may have had the last of its leaves.
  wall.remember(had)
  @walls[id] = wall
  proof corner.a_redraw_keeps_the_match(@joins, id, old @walls, @walls, @flitches)
}

pub fn Job.measure(edit self, id: Int, width: Length) {
  claim succeeds == (old @walls).has(id)
  claim if fails { identical(self, old self) }
  claim if succeeds { effects.is_measured((old @walls)[id], @walls[id], width) }
  claim changes_only_wall(old self, self, id)

  edit wall = @walls.get(id) else fail Refusal.gone
  wall.measure(width)
  proof corner.one_walls_cards_keep_the_match(@joins, id, old @walls, @walls, @flitches)
}
