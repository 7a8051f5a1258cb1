import ./helpers { add_laid_wall, crowded, stocked }

test "the part of a long stack that's shown has the whole run in it" {
  (first, room, shown) =
    each((1, 7, (1, 7)), (50, 7, (48, 54)), (98, 7, (94, 100)), (9, 2, (9, 11)))
  var job = stocked(100, 0)
  id = add_laid_wall(edit job, [first, first + 1, first + 2], :drawn)
  part = around(of(job, 0), [id], room)
  expect (part[0].leaf.number, part[part.size - 1].leaf.number) == shown
}

test "the stock says where every leaf is" {
  job = crowded(u64(each(0..100)))
  for id, flitch in job.flitches {
    stack = of(job, id)
    expect stack.map(it => it.leaf) == flitch.leaves(id)
    for item in stack {
      expect (item.fate == :spare) == job.is_spare(item.leaf)
      expect (item.fate == :spent) == job.spent.has(item.leaf)
      expect (item.fate is :reserved | :cut) == (item.place is not none)
      place = item.place else continue
      panel = job.walls[place.wall].panels[place.at]
      expect panel.leaf == item.leaf and (item.fate == :cut) == panel.is_cut()
    }
  }
}
