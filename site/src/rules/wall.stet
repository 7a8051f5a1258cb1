// A wall and its panels, from left to right. It's a matched set, or part of one.
import json { Json }
import ./drawing { Drawing, Layout, max_panels }
import ./effects
import ./flitch { Flitch, Veneer }
import ./panel { Leaf, Length, Panel, Stage }
import ./refusal { Refusal }

// While a wall has no leaves, `last_veneer` is the veneer that it had as it lost them. While it has
// a cut panel, `was_cut_turned` says whether it started turned over when the first was cut.
pub type Wall {
  pub readonly name: Text,
  pub readonly layout: Layout,
  pub readonly panels: List<Panel>,
  pub readonly measured: Length? = none,
  pub readonly last_veneer: Veneer? = none,
  pub readonly was_cut_turned: Bool = false,
}
  claim 1 <= @panels.size <= max_panels
  // No panel gets past Approved on a wall that hasn't been measured.
  claim every panel in @panels {
    if panel.has_reached(:measured) { @measured is not none }
  }
  // A panel waits at the saw only while the drawing and the site agree.
  claim if @panels.any(panel => panel.stage == :measured) {
    is_within_tolerance(@panels, @layout, @measured)
  }
  claim every panel in @panels {
    if panel.is_cut() { panel.leaf is not none }
  }
  // The wall is finished together or not at all.
  // allow(slow-guard): A wall has at most max_panels.
  claim every a in @panels {
    every b in @panels { a.is_finished() == b.is_finished() }
  }
  // The leaves are from one log, and keep their order from left to right.
  // allow(slow-guard): A wall has at most max_panels.
  claim every right in 0..@panels.size {
    every left in 0..right { are_in_order(@panels[left].leaf, @panels[right].leaf) }
  }
  claim every method { cuts_only_when_cleared(old self, self) }
  claim every method except [move] { @was_cut_turned == old @was_cut_turned }

pub Wall is Json

pub fn are_in_order(left: Leaf?, right: Leaf?) -> Bool {
  claim result
    == not (left is some(a) and right is some(b) and (a.flitch != b.flitch or b.number <= a.number))

  (some(a), some(b)) = (left, right) else return true
  a.flitch == b.flitch and a.number < b.number
}

// A panel never skips a stage, and keeps its approval only for the drawing that was approved. It's
// cut only while its whole wall is approved, agrees with the site and has a complete run. From then
// on it keeps its size, its match and its leaf, though the reveal and the tolerance may change
// around it. An approval that has lapsed only comes back by way of Drawn.
pub spec fn cuts_only_when_cleared(before: Wall, after: Wall) -> Bool {
  every at in 0..after.panels.size {
    if after.panels[at].stage != :drawn {
      at < before.panels.size
        and after.layout.height == before.layout.height
        and after.layout.matching == before.layout.matching
        and (before.panels[at].is_cut() or after.layout == before.layout)
        and may_become(before.panels[at], after.panels[at], before)
        and if has_approval(after.panels[at]) {
          after.layout == before.layout
            and (has_approval(before.panels[at]) or before.panels[at].stage == :drawn)
        }
    }
  }
}

// Whether this panel, or a remake of it, could reach the saw without being approved again.
spec fn has_approval(panel: Panel) -> Bool {
  if panel.is_cut() { not panel.is_outdated } else { panel.stage != :drawn }
}

spec fn may_become(was: Panel, now: Panel, wall: Wall) -> Bool {
  now.width == was.width
    and Int(now.stage) <= Int(was.stage) + 1
    and if now.is_cut() {
      now.leaf == was.leaf and (was.is_cut() or (was.stage == :measured and is_ready_to_cut(wall)))
    }
}

spec fn is_ready_to_cut(wall: Wall) -> Bool {
  agrees_with_site(wall)
    and every panel in wall.panels { panel.stage != :drawn and panel.leaf is not none }
}

pub spec fn agrees_with_site(wall: Wall) -> Bool {
  is_within_tolerance(wall.panels, wall.layout, wall.measured)
}

spec fn widths(panels: [Panel]) -> [Int] { panels.map(panel => Int(panel.width)) }

spec fn is_within_tolerance(panels: [Panel], layout: Layout, measured: Length?) -> Bool {
  drawn = widths(panels).sum() + (panels.size - 1) * layout.reveal
  measured is some(site) and site - layout.tolerance <= drawn <= site + layout.tolerance
}

// The claims keep to their own `widths` and their own sum, so that a slip in the code's would show.
fn widths_of(panels: [Panel]) -> List<Length> { panels.map(panel => panel.width) }

fn agree(panels: [Panel], layout: Layout, measured: Length?) -> Bool {
  claim result == is_within_tolerance(panels, layout, measured)

  measured is some(width) and (layout.span(widths_of(panels)) - width).abs() <= layout.tolerance
}

pub fn Wall.new(name: Str, drawing: Drawing) -> Wall {
  claim every panel in result.panels { panel.stage == :drawn and panel.leaf is none }
  claim result.name == name and result.layout == drawing.layout and result.measured is none
  claim result.panels.map(panel => panel.width) == drawing.widths
  claim result.last_veneer is none

  Wall { name, layout: drawing.layout, panels: drawing.widths.map(width => Panel { width }) }
}

pub fn Wall.drawing(self) -> Drawing { Drawing { layout: @layout, widths: widths_of(@panels) } }

pub fn Wall.flitch_id(self) -> Int? {
  claim (result is none) == every panel in @panels { panel.leaf is none }
  claim every panel in @panels {
    if panel.leaf is some(leaf) { result == leaf.flitch }
  }

  @panels.filter_map(panel => panel.leaf).first()?.flitch
}

// It's none for a wall that has never had leaves.
pub fn Wall.veneer(self, flitches: Map<Int, Flitch>) -> Veneer? {
  claim if @flitch_id() is none { result == @last_veneer }
  claim if @flitch_id() is some(id) and flitches.get(id) is some(flitch) {
    result?.species == flitch.species and result?.slicing == flitch.slicing
  }

  flitches.get(@flitch_id() else return @last_veneer)?.veneer()
}

// Follows any change that may have taken the wall's last leaf, and is given the veneer from before.
pub fn Wall.remember(edit self, veneer: Veneer?) {
  @last_veneer = if @flitch_id() is none { veneer } else { none }
}

pub fn Wall.leftmost(self) -> Panel { @panels[0] }

pub fn Wall.rightmost(self) -> Panel { @panels[@panels.size - 1] }

pub fn Wall.has_cut_panel(self) -> Bool {
  claim result == any at in 0..@panels.size { @panels[at].is_cut() }

  @panels.any(panel => panel.is_cut())
}

pub fn Wall.is_book_matched(self) -> Bool { @layout.matching == :book }

// Whether its first panel is turned over. `is_due` says whether that would mirror the corner on its
// left, which is too late to ask once a panel has been cut.
pub fn Wall.starts_turned(self, is_due: Bool) -> Bool {
  @is_book_matched() and if @has_cut_panel() { @was_cut_turned } else { is_due }
}

pub fn Wall.is_turned(self, at: Int, starts_turned: Bool) -> Bool {
  @is_book_matched() and starts_turned != (at % 2 == 1)
}

pub fn Wall.has_leaf(self, leaf: Leaf) -> Bool {
  claim result == any panel in @panels { panel.leaf == leaf }

  @panels.any(panel => panel.leaf == leaf)
}

pub fn Wall.has_cut(self, leaf: Leaf) -> Bool {
  @panels.any(panel => panel.leaf == leaf and panel.is_cut())
}

pub fn Wall.drawn_width(self) -> Int { @layout.span(widths_of(@panels)) }

// How much wider the drawing is than the site. It's negative if the panels fall short.
pub fn Wall.excess(self) -> Int? { @drawn_width() - (try @measured) }

pub fn Wall.fits(self) -> Bool { agree(@panels, @layout, @measured) }

// Every move that a card may make, as far as its own wall goes.
pub spec fn may_move(wall: Wall, at: Int, to: Stage) -> Bool {
  0 <= at < wall.panels.size and match (wall.panels[at].stage, to) {
    (:drawn | :approved | :measured, :drawn | :approved) => true
    (:approved | :measured, :measured) => agrees_with_site(wall)
    (:measured, :cut) => is_ready_to_cut(wall)
    (:cut, :cut) => true
    (:cut, :finished) => every panel in wall.panels { panel.is_cut() }
    (:finished | :installed, :finished | :installed) => true
    else => false
  }
}

// What on this wall keeps a panel from that stage. `Job.hold` looks at the rest of the set too.
pub fn Wall.hold(self, at: Int, to: Stage) -> Refusal? {
  claim (result is none) == may_move(self, at, to)

  // The saw and the finishing room are never held without cause.
  claim if to == :cut and @panels.get(at)?.stage == :measured {
    (result is none) == is_ready_to_cut(self)
  }

  claim if to == :finished and @panels.get(at)?.stage == :cut {
    (result is none) == every other in @panels { other.is_cut() }
  }

  panel = @panels.get(at) else return :gone
  if panel.has_reached(to) {
    if panel.is_cut() and Int(to) < Int(Stage.cut) { return :already_cut(at) }
    return if panel.is_finished() and to == :cut { :already_finished } else { none }
  }

  if Int(to) > Int(panel.stage) + 1 { return :skips(panel.stage.next() else to) }
  match to {
    :measured if not @fits() => :misfit(@excess() else return :not_measured)
    :cut if panel.leaf is none => :no_leaf
    // Filling a gap may shift the neighbors' leaves, which is only free while they're uncut.
    :cut if @panels.any(other => other.leaf is none) => :run_incomplete
    // The wall's fit depends on every panel's drawing, and one in Drawn may yet be rejected.
    :cut if @panels.any(other => other.stage == :drawn) => :wall_not_approved
    :finished if not @panels.all(other => other.is_cut()) => :set_not_cut
    else => none
  }
}

// A panel that enters finishing takes the rest of its wall along. The first to be cut settles which
// way the wall starts.
pub fn Wall.move(edit self, at: Int, to: Stage, starts_turned: Bool = false) {
  claim succeeds == (old @hold(at, to) is none)
  claim if fails { identical(self, old self) } else { @panels[at].stage == to }
  claim if succeeds { effects.is_moved(old self, self, at, to) }
  claim @was_cut_turned
    == if @has_cut_panel() and not old @has_cut_panel() {
      starts_turned
    } else {
      old @was_cut_turned
    }

  if @hold(at, to) is some(refusal) { fail refusal }
  if to == :cut and not @has_cut_panel() { @was_cut_turned = starts_turned }
  if to == :finished and @panels[at].stage == :cut {
    @panels = @panels.map(panel => Panel { ..panel, stage: :finished })
  } else {
    @panels[at].stage = to
  }
}

// A measurement is a fact, so it's recorded even if it comes too late for panels that are cut.
pub fn Wall.measure(edit self, width: Length) {
  claim effects.is_measured(old self, self, width)

  if not agree(@panels, @layout, width) { @panels = @panels.map(called_back) }
  @measured = width
}

fn called_back(panel: Panel) -> Panel {
  Panel { ..panel, stage: if panel.stage == :measured { :approved } else { panel.stage } }
}

// A drawing is only refused if it would alter a cut panel, or add to a finished set.
pub spec fn may_redraw(wall: Wall, drawing: Drawing) -> Bool {
  every at in 0..wall.panels.size {
    if wall.panels[at].is_cut() {
      drawing.widths.get(at) == wall.panels[at].width
        and drawing.layout.height == wall.layout.height
        and drawing.layout.matching == wall.layout.matching
        and if wall.panels[at].is_finished() { drawing.widths.size <= wall.panels.size }
    }
  }
}

// Panels are added and removed at the right end, so each keeps its position and its leaf.
pub fn Wall.redraw(edit self, name: Str, drawing: Drawing) {
  claim succeeds == may_redraw(old self, drawing)
  claim if fails { identical(self, old self) }
  claim if succeeds { effects.is_redrawn(old self, self, name, drawing) }
  claim if succeeds {
    @layout == drawing.layout and @panels.size == drawing.widths.size
  }

  claim if succeeds {
    every at in 0..@panels.size { @panels[at].width == drawing.widths[at] }
  }

  keeps_height_and_match =
    drawing.layout.height == @layout.height and drawing.layout.matching == @layout.matching
  for at, panel in @panels {
    is_kept = keeps_height_and_match and drawing.widths.get(at) == panel.width
    if panel.is_cut() and not is_kept { fail Refusal.already_cut(at) }
  }

  is_growing = drawing.widths.size > @panels.size
  if is_growing and @panels[0].is_finished() { fail Refusal.already_finished }

  var panels = List.filled_by(drawing.widths.size, at => @redrawn(at, drawing))
  if not agree(panels, drawing.layout, @measured) { panels = panels.map(called_back) }
  self = Wall { ..self, name, layout: drawing.layout, panels }
}

// An approval is for one drawing, so a panel whose drawing changes needs a new one.
fn Wall.redrawn(self, at: Int, drawing: Drawing) -> Panel {
  width = drawing.widths[at]
  panel = @panels.get(at) else return Panel { width }
  is_unchanged = width == panel.width and drawing.layout == @layout
  if panel.is_cut() {
    return Panel { ..panel, is_outdated: panel.is_outdated or not is_unchanged }
  }

  Panel { ..panel, width, stage: if is_unchanged { panel.stage } else { :drawn } }
}

// Gives each panel a leaf, or none. A cut panel whose leaf changes has to be made again, and then
// the rest of a finished set goes back to be finished with it, whichever wall that panel is on.
// Another veneer needs a new approval.
pub fn Wall.lay_leaves(
  edit self,
  leaves: [Leaf?],
  flitches: Map<Int, Flitch>,
  set_has_remake: Bool = false,
) {
  require leaves.size == @panels.size
  proved require every right in 0..leaves.size {
    every left in 0..right { are_in_order(leaves[left], leaves[right]) }
  }

  claim effects.is_relaid(old self, self, flitches, set_has_remake)
  claim if @flitch_id() is none { @last_veneer == old @veneer(flitches) }
  claim @panels.size == leaves.size
  claim every at in 0..leaves.size { @panels[at].leaf == leaves[at] }
  claim every at in 0..leaves.size {
    @panels[at].is_cut() == (old @panels[at].is_cut() and old @panels[at].leaf == leaves[at])
  }

  had = @veneer(flitches)
  restart = if @fits() { Stage.measured } else { Stage.approved }
  is_set_broken = set_has_remake
    or any at in 0..leaves.size { @panels[at].is_cut() and @panels[at].leaf != leaves[at] }

  @panels =
    List.filled_by(leaves.size, at => relaid(@panels[at], leaves[at], restart, is_set_broken))
  @remember(had)
  if had is not none and @veneer(flitches) != had {
    @panels = @panels.map(panel => Panel { ..panel, stage: :drawn })
  }
}

fn relaid(panel: Panel, leaf: Leaf?, restart: Stage, is_set_broken: Bool) -> Panel {
  if not panel.is_cut() { return Panel { ..panel, leaf } }
  if panel.leaf != leaf {
    stage = if panel.is_outdated { Stage.drawn } else { restart }
    return Panel { ..panel, leaf, stage, is_remake: true, is_outdated: false }
  }

  Panel { ..panel, stage: if is_set_broken { :cut } else { panel.stage } }
}
