// Invents the figure of a leaf, as SVG paths in a box of 100 by 100.
//
// A log's growth rings are nested cones, so a flat slice through them shows nested arches. Each
// leaf is a little deeper in the log than the last, which makes its arches climb and its waves
// drift. Consecutive leaves are therefore nearly alike, and distant ones plainly aren't.
import random
import ./rules/flitch { Slicing }
import ./rules/panel { Leaf }

// The rings, sorted by how heavily they're drawn.
pub data Grain { fine: Text = "", bold: Text = "", streaks: Text = "" }

// A thumbnail has half the rings, and fewer points along each.
pub table Detail | ring_step: Int | points: Int {
  thumbnail      | 2              | 6
  full           | 1              | 20
}

const ring_count = 54
const ring_spacing = 10.0
const climb_per_leaf = 2.6
const depth = 15.0
const taper = 0.115
const top = -4.0
const bottom = 104.0

pub fn of(leaf: Leaf, slicing: Slicing, detail: Detail) -> Grain {
  var grain = Grain {}
  climb = F64(leaf.number) * climb_per_leaf
  innermost = -(climb / ring_spacing).to_int_clamped(0, 1000)
  for ring in innermost..innermost + ring_count {
    if ring.floor_mod(detail.ring_step) != 0 { continue }

    // A ring is one year's growth, so it's seeded alike in every leaf of its log.
    var year = random.new(u64.wrap(leaf.flitch *% 1009 +% ring))
    age = F64(ring) + year.float() * 0.7 + climb / ring_spacing
    points = match slicing {
      :plain => arch(bottom - age * ring_spacing, detail.points)
      :quarter => [stripe(age * 2.4 - 62.0, detail.points)]
    }

    path = points.map(line => path_through(line, leaf, slicing)).join("")
    weight = year.float()
    if weight < 0.55 { grain.fine.add(path) } else { grain.bold.add(path) }
    if weight > 0.74 { grain.streaks.add(path) }
  }

  grain
}

// The two legs of an arch, with x measured from the heart of the log.
fn arch(apex: F64, count: Int) -> List<List<(F64, F64)>> {
  start = max(apex, top)
  right = List.filled_by(count + 1, index => {
    along = F64(index) / F64(count)

    // An arch turns fastest at its apex, so the points bunch up there.
    y = start + (bottom - start) * if apex > top { along * along } else { along }
    radius = depth + (y - apex) * taper
    (max(radius * radius - depth * depth, 0.0).sqrt(), y)
  })

  [right.map(((x, y)) => (-x, y)), right]
}

fn stripe(x: F64, count: Int) -> List<(F64, F64)> {
  List.filled_by(count + 1, index => (x, top + (bottom - top) * F64(index) / F64(count)))
}

// No tree is straight. Its lean and its waves are what make a book match look mirrored.
fn path_through(points: [(F64, F64)], leaf: Leaf, slicing: Slicing) -> Text {
  phase = F64(leaf.flitch) * 2.1 + F64(leaf.number) * 0.09
  wildness = if slicing == :plain { 1.0 } else { 0.3 }
  placed = points.map(((x, y)) => {
    lean = -9.0 + (y - 50.0) * 0.09
    sway = 5.0 * (y * 0.052 + phase).sin() + 1.7 * (y * 0.15 + x * 0.07 - phase * 2.0).sin()
    ripple = 0.9 * (x * 0.55 + y * 0.2 + phase * 3.0).sin()
    "{(50.0 + x + (lean + sway) * wildness).to_fixed(1)} {(y + ripple).to_fixed(1)}"
  })

  "M{placed.join("L")}"
}

test "each leaf has its own figure, which is the same every time" {
  slicing = each(Slicing.plain, :quarter)
  figure = of(Leaf { flitch: 0, number: 300 }, slicing, :full)
  expect figure == of(Leaf { flitch: 0, number: 300 }, slicing, :full)
  expect figure != of(Leaf { flitch: 0, number: 299 }, slicing, :full)
  expect not (figure.fine + figure.bold).contains("NaN")
}

test "a leaf has a figure whatever id a job's file gives its flitch" {
  expect not of(Leaf { flitch: (1 << 56) - 1, number: 1 }, :plain, :thumbnail).fine.is_empty()
}
