// Adding, revising and removing a flitch, and discarding one of its spares.
part of job

fn Job.has_flitch_named(self, name: Str) -> Bool {
  claim result == any _, flitch in @flitches { is_same_name(flitch.name, name) }

  @flitches.any((_, flitch) => unicode.name_key(flitch.name) == unicode.name_key(name))
}

pub fn Job.add_flitch(edit self, take flitch: Flitch) -> Int {
  claim fails == old @has_flitch_named(flitch.name)
  claim if fails { identical(self, old self) }
  claim if succeeds {
    not (old @flitches).has(result) and @flitches.get(result) == flitch
  }

  claim if succeeds { changes_only_flitch(old self, self, result) }

  if @has_flitch_named(flitch.name) { fail Refusal.name_taken }
  @flitches[@next_flitch] = flitch
  @next_flitch += 1
  proof corner.close_corners_keep_the_match(@joins, @walls, old @flitches, @flitches)
  @next_flitch - 1
}

spec fn would_survive(wall: Wall, flitch_id: Int, details: Flitch?) -> Bool {
  every at in 0..wall.panels.size {
    if wall.panels[at].leaf is some(leaf) and leaf.flitch == flitch_id {
      details is some(flitch)
        and leaf.number <= flitch.leaf_count
        and if at > 0 and wall.panels[at - 1].leaf is some(left) {
          leaf.number - left.number - 1 <= flitch.max_skip
        }
    }
  }
}

spec fn corners_would_survive(job: Job, flitch_id: Int, details: Flitch) -> Bool {
  every chain in job.joins.chains {
    every at in 1..chain.size {
      if job.walls.get(chain[at - 1])?.rightmost().leaf is some(left)
          and job.walls.get(chain[at])?.leftmost().leaf is some(right)
          and left.flitch == flitch_id {
        right.number - left.number - 1 <= details.max_skip
      }
    }
  }
}

// Replaces a flitch's details, or removes it if there are none, as long as no set's run suffers.
pub fn Job.revise_flitch(edit self, id: Int, details: Flitch?) {
  claim succeeds
    == ((old @flitches).get(id) is some(was)
      and (if details is some(new) {
        (is_same_name(was.name, new.name) or not (old self).has_flitch_named(new.name))
          and corners_would_survive(old self, id, new)
      })
      and every _, wall in old @walls { would_survive(wall, id, details) })
  claim if fails { identical(self, old self) } else { @flitches.get(id) == details }
  claim changes_only_flitch(old self, self, id)

  current = @flitches.get(id) else fail Refusal.gone
  if details is some(wanted) and unicode.name_key(wanted.name) != unicode.name_key(current.name) {
    if @has_flitch_named(wanted.name) { fail Refusal.name_taken }
  }

  var flitches = copy @flitches
  match details {
    some(flitch) => flitches[id] = flitch
    none => flitches.retain((other, _) => other != id)
  }

  prove every _, wall in @walls {
    if would_survive(wall, id, details) { has_sound_leaves(wall, flitches, @spent) }
  }

  prove every _, wall in @walls {
    if would_survive(wall, id, details) { has_close_neighbors(wall, flitches) }
  }

  is_harmless = @walls.all((_, wall) => {
    has_sound_leaves(wall, flitches, @spent) and has_close_neighbors(wall, flitches)
  })

  proof corner.close_corners_keep_the_match(@joins, @walls, @flitches, flitches)
  are_corners_close = @joins.chains.all(chain => has_close_corners(chain, @walls, flitches))
  if not (is_harmless and are_corners_close) { fail Refusal.flitch_in_use }
  @flitches = flitches
}

spec fn is_in_stack(job: Job, leaf: Leaf) -> Bool {
  was_sliced(leaf, job.flitches)
    and not job.spent.has(leaf)
    and every _, wall in job.walls { not wall.has_leaf(leaf) }
}

pub fn Job.is_spare(self, leaf: Leaf) -> Bool {
  claim result == is_in_stack(self, leaf)

  exists(leaf, @flitches)
    and not @spent.has(leaf)
    and not @walls.any((_, wall) => wall.has_leaf(leaf))
}

// Throws away a spare leaf that's split or stained.
pub fn Job.discard(edit self, leaf: Leaf) {
  claim succeeds == is_in_stack(old self, leaf)
  claim if fails { identical(self, old self) } else { spends_just(old self, self, leaf) }
  claim @name == old @name and identical(@walls, old @walls) and identical(@flitches, old @flitches)
  claim identical(@joins, old @joins)

  if not @is_spare(leaf) { fail Refusal.leaf_taken(leaf.number) }
  @spent.add(leaf)
}
