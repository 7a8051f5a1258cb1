// Which walls meet at a corner that the match is carried around.
import json { Json }
import ./refusal { Refusal }

// Each chain has the ids of one set's walls, from left to right. An unjoined wall is in none.
pub type Joins { pub readonly chains: List<List<Int>> = [] }
  claim every chain in @chains { chain.size >= 2 }
  // No wall comes twice, so there's no ring, and each end meets one wall at most.
  // allow(slow-guard): A job has some tens of walls at most.
  claim every chain in @chains { has_no_repeats(chain) }
  // allow(slow-guard): A job has some tens of walls at most.
  claim every later in 0..@chains.size {
    every earlier in 0..later { share_no_wall(@chains[earlier], @chains[later]) }
  }

pub Joins is Json

pub spec fn has_no_repeats(chain: [Int]) -> Bool {
  every right in 0..chain.size {
    every left in 0..right { chain[left] != chain[right] }
  }
}

spec fn share_no_wall(a: [Int], b: [Int]) -> Bool {
  every id in a { not b.has(id) }
}

pub fn Joins.new() -> Joins { Joins {} }

// The walls of this wall's set, from left to right.
pub fn Joins.set_of(self, id: Int) -> List<Int> {
  claim result.has(id) and has_no_repeats(result)
  claim every chain in @chains {
    if chain.has(id) { result == chain } else { share_no_wall(chain, result) }
  }

  claim @chains.has(result) or result == [id]

  @chains.first_where(chain => chain.has(id)) else [id]
}

pub fn Joins.left_of(self, id: Int) -> Int? {
  set = @set_of(id)
  set.get((try set.find(id)) - 1)
}

pub fn Joins.right_of(self, id: Int) -> Int? {
  spec walls = @set_of(id)
  claim every at in 0..walls.size {
    if walls[at] == id { result == walls.get(at + 1) }
  }

  set = @set_of(id)
  set.get((try set.find(id)) + 1)
}

pub spec fn may_link(joins: Joins, left: Int, right: Int) -> Bool {
  joins.set_of(left).last() == left
    and joins.set_of(right).first() == right
    and not joins.set_of(left).has(right)
}

// The two differ by just this corner.
pub spec fn is_linked(apart: Joins, joined: Joins, left: Int, right: Int) -> Bool {
  both = apart.set_of(left) + apart.set_of(right)
  may_link(apart, left, right) and every id: Int {
    joined.set_of(id) == if both.has(id) { both } else { apart.set_of(id) }
  }
}

pub fn Joins.link(edit self, left: Int, right: Int) {
  claim succeeds == may_link(old self, left, right)
  claim if fails { identical(self, old self) } else { is_linked(old self, self, left, right) }

  (lefts, rights) = (@set_of(left), @set_of(right))
  if lefts.last() != left { fail Refusal.right_end_joined(left) }
  if rights.first() != right { fail Refusal.left_end_joined(right) }
  if lefts.has(right) { fail Refusal.ring }
  @chains.retain(chain => not chain.has(left) and not chain.has(right))
  @chains.push(lefts + rights)
}

pub fn Joins.unlink(edit self, left: Int, right: Int) {
  claim succeeds == (old @right_of(left) == right)
  claim if fails { identical(self, old self) } else { is_linked(self, old self, left, right) }

  if @right_of(left) != right { fail Refusal.gone }
  both = @set_of(left)
  corner = both.find(right) else panic("it's next to the left wall")
  @chains.retain(chain => not chain.has(left))
  if corner >= 2 { @chains.push(both[..corner]) }
  if both.size - corner >= 2 { @chains.push(both[corner..]) }
}
