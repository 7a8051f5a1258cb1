import ./helpers

// The panels and their two reveals come to 1,812 mm.
fn drawn_wall() -> Wall { Wall("North", Drawing { widths: [500, 600, 700] }) }

fn leaves(numbers: [Int]) -> List<Leaf?> { numbers.map(number => some(Leaf { flitch: 0, number })) }

fn flitches() -> Map<Int, Flitch> { helpers.stocked(9, 9).flitches }

fn wall_at(stage: Stage) -> Wall {
  var wall = drawn_wall()
  wall.measure(1812)
  wall.lay_leaves(leaves([2, 3, 4]), flitches())
  for step in Stage.all[..Int(stage) + 1] {
    for at in 0..3 { wall.move(at, step) }
  }

  wall
}

fn stages(wall: Wall) -> List<Stage> { wall.panels.map(panel => panel.stage) }

test "cutting waits for every approval, a measurement that agrees, and a leaf" {
  var wall = drawn_wall()
  expect wall.move(0, :cut) fails Refusal.skips(:approved)
  wall.move(0, :approved)
  expect wall.move(0, :cut) fails Refusal.skips(:measured)
  expect wall.move(0, :measured) fails Refusal.not_measured
  wall.measure(1800)
  expect wall.move(0, :measured) fails Refusal.misfit(12)
  wall.measure(1812)
  wall.move(0, :measured)
  expect wall.move(0, :cut) fails Refusal.no_leaf
  wall.lay_leaves(leaves([1, 2, 3]), flitches())
  for other in [1, 2] {
    expect wall.move(0, :cut) fails Refusal.wall_not_approved
    wall.move(other, :approved)
  }

  wall.move(0, :cut)
  expect stages(wall) == [:cut, :approved, :approved]
}

test "the tolerance counts in both directions, and includes its ends" {
  var wall = drawn_wall()
  width = each(1808, 1809, 1815, 1816)
  wall.measure(width)
  expect wall.fits() == (width is 1809 | 1815)
}

test "a new measurement that disagrees calls back the panels that aren't cut yet" {
  var wall = wall_at(:measured)
  wall.move(1, :cut)
  wall.measure(1830)
  expect stages(wall) == [:approved, :cut, :approved]
  expect wall.excess() == -18
}

test "a set enters finishing together, and is installed one panel at a time" {
  var wall = wall_at(:measured)
  wall.move(0, :cut)
  wall.move(1, :cut)
  expect wall.move(0, :finished) fails Refusal.set_not_cut
  wall.move(2, :cut)
  wall.move(0, :finished)
  wall.move(1, :installed)
  expect stages(wall) == [:finished, :installed, :finished]
}

test "paperwork and installing can be taken back, but cutting and finishing can't" {
  var wall = wall_at(:measured)
  wall.move(0, :drawn)
  expect stages(wall) == [:drawn, :measured, :measured]
  wall = wall_at(:installed)
  wall.move(2, :finished)
  expect stages(wall) == [:installed, :installed, :finished]
  expect wall.move(2, :cut) fails Refusal.already_finished
  expect wall.move(2, :measured) fails Refusal.already_cut(2)
}

test "only the panels whose drawing changed need a new approval" {
  var wall = wall_at(:measured)
  wall.redraw("North", Drawing { widths: [510, 600, 690] })
  expect stages(wall) == [:drawn, :measured, :drawn]
  wall.redraw("North", Drawing { widths: [510, 600, 690, 400] })
  expect stages(wall) == [:drawn, :approved, :drawn, :drawn]
  wall.redraw("North", Drawing { layout: Layout { tolerance: 50 }, widths: [510, 600] })
  expect stages(wall) == [:drawn, :drawn]
}

test "a change to any one part of the layout needs a new approval, but a new name doesn't" {
  stage = each(Stage.approved, :measured)
  var wall = wall_at(stage)
  wall.redraw("South", wall.drawing())
  expect stages(wall) == [stage, stage, stage]
  layout = each(
    Layout { matching: :slip },
    Layout { height: 2401 },
    Layout { reveal: 7 },
    Layout { tolerance: 4 },
  )
  wall.redraw("South", Drawing { layout, widths: [500, 600, 700] })
  expect stages(wall) == [:drawn, :drawn, :drawn]
}

test "a cut panel can't be resized or removed, though the reveals around it can change" {
  var wall = wall_at(:measured)
  wall.move(2, :cut)
  widths: List<Length> = [500, 600, 700]
  refused = each(
    Drawing { widths: [500, 600, 701] },
    Drawing { widths: [500, 600] },
    Drawing { layout: Layout { height: 2500 }, widths },
    Drawing { layout: Layout { matching: :slip }, widths },
  )
  expect wall.redraw("North", refused) fails Refusal.already_cut(2)
  wall.redraw("North", Drawing { layout: Layout { reveal: 8 }, widths })
  expect stages(wall) == [:drawn, :drawn, :cut]
}

test "a remake brings its set back, to be finished with it" {
  var wall = wall_at(:installed)
  wall.lay_leaves(leaves([2, 3, 5]), flitches())
  expect stages(wall) == [:cut, :cut, :measured]
  expect wall.panels.map(panel => panel.is_remake) == [false, false, true]
}

test "a remake is held if the wall no longer agrees with its drawing" {
  var wall = wall_at(:cut)
  wall.measure(1700)
  wall.lay_leaves(leaves([1, 3, 4]), flitches())
  expect stages(wall) == [:approved, :cut, :cut]
}

test "a remake of an outdated panel needs one new approval, which the next remake keeps" {
  var wall = wall_at(:cut)
  revised = Drawing { layout: Layout { reveal: 7 }, widths: [500, 600, 700] }
  wall.redraw("North", revised)
  wall.redraw("South", revised)
  wall.lay_leaves(leaves([2, 3, 5]), flitches())
  expect stages(wall) == [:cut, :cut, :drawn]
  for stage in [Stage.approved, :measured, :cut] { wall.move(2, stage) }
  wall.lay_leaves(leaves([2, 3, 6]), flitches())
  expect stages(wall) == [:cut, :cut, :measured]
}

test "a finished set can't gain a panel" {
  var wall = wall_at(:finished)
  expect wall.redraw("North", Drawing { widths: [500, 600, 700, 1] }) fails Refusal.already_finished
}

test "nothing is cut while the run has a gap" {
  var wall = wall_at(:measured)
  wall.lay_leaves(leaves([2, 3]) + [none], flitches())
  expect wall.move(0, :cut) fails Refusal.run_incomplete

  // A missing approval is only named if nothing else holds the panel.
  wall.move(1, :drawn)
  expect wall.move(0, :cut) fails Refusal.run_incomplete
}
