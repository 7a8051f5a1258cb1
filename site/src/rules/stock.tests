import ./helpers { add_faced_wall, stocked }

test "the part of a long stack that's shown has the whole run in it" {
  (first, room, shown) =
    each((1, 7, (1, 7)), (50, 7, (48, 54)), (98, 7, (94, 100)), (9, 2, (9, 11)))
  var job = stocked(100, 0)
  id = add_faced_wall(edit job, [first, first + 1, first + 2], :drawn)
  part = around(of(job, 0), id, room)
  expect (part[0].leaf.number, part[part.size - 1].leaf.number) == shown
}
