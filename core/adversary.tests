// An order that decides as late as it can, so as to cost a sort the most comparisons. It never
// contradicts itself, so each run is one that some list of keys would really cause. The idea is
// McIlroy's, in "A Killer Adversary for Quicksort".
//
// A key is an index, and has no value until it has to be told apart from another like it. It then
// becomes a pivot, just beyond the earlier ones, and all the undecided keys stay further out. So
// any sample ends up in the middle, and says nothing about the rest.

// The undecided keys may all stay on one side, so that a part gets nearly all of them. Or they may
// take turns, which leaves two parts that are just small enough to be sample sorted again.
pub type Tactic = all_above | all_below | both_sides

// Once a pool has made a sample's worth of pivots, each of its sides becomes a pool of its own.
type Pool { middle: Int, reach: Int, size: Int, pivots: Int = 0, next_side: Int = 1 }

// `side` is 1 above the pool's pivots, -1 below them, and 0 until that's chosen.
type Key { pool: Size = 1, side: Int = 0, value: Int? = none }

pub type Adversary {
  tactic: Tactic,
  keys: List<Key>,

  // Pool n's sides are pools 2n and 2n + 1.
  pools: List<Pool>,
  likely_pivot: Size = 0,
  pub readonly comparisons: Int = 0,
}

// A build chooses how to rank the keys by the first 64th of them, so those are decided already.
// With ties, every third key is equal too, which is just enough to keep it grouping them.
pub fn Adversary.new(size: Size, tactic: Tactic, has_ties: Bool) -> Adversary {
  keys = List.filled_by(size, at => Key {
    value: if has_ties and at % 3 == 0 { 0 } else if at < size / 64 { at } else { none },
  })

  var pools = List.filled(2, Pool { middle: 0, reach: 1 << 60, size })
  for n in 2..1 << 14 {
    parent = pools[n / 2]
    pools.push(Pool {
      middle: parent.middle + (n % 2 * 2 - 1) * parent.reach / 2,
      reach: parent.reach / 4,
      size: (parent.size - parent.sample_size()) / 2,
    })
  }

  Adversary { tactic, keys, pools }
}

// This is the sample that the package's sort takes.
fn Pool.sample_size(self) -> Int {
  if @size < 4096 { 64 } else { 1024 }
}

pub fn Adversary.before(edit self, a: Size, b: Size) -> Bool {
  @comparisons += 1
  if a == b { return false }

  if @value_of(a) == @value_of(b) and @keys[a].value is none {
    // Neighbors are put out of order, or the sort would find that it had nothing to do.
    is_b = if a == b + 1 { @keys[a].side < 0 } else { b == @likely_pivot }
    @make_pivot(if is_b { b } else { a })
  }

  if @keys[a].value is none {
    @likely_pivot = a
  } else if @keys[b].value is none {
    @likely_pivot = b
  }

  @value_of(a) < @value_of(b)
}

// The keys that give the same answers as this has so far.
pub fn Adversary.values(edit self) -> List<Int> {
  var values = List<Int>()
  for at in 0..@keys.size { values.push(@value_of(at)) }
  values
}

fn Adversary.value_of(edit self, at: Size) -> Int {
  edit key = @keys[at]
  if key.value is some(value) { return value }

  loop {
    edit pool = @pools[key.pool]
    if key.side == 0 {
      key.side = if @tactic is :all_below { -1 } else { pool.next_side }
      if @tactic is :both_sides { pool.next_side = -pool.next_side }
    }

    if @tactic is not :both_sides or pool.size <= 128 or pool.pivots < pool.sample_size() {
      return pool.middle + key.side * pool.reach / 2
    }

    key = Key { pool: 2 * key.pool + Int(key.side > 0) }
  }
}

fn Adversary.make_pivot(edit self, at: Size) {
  edit key = @keys[at]
  edit pool = @pools[key.pool]
  pool.pivots += 1
  key.value = pool.middle + key.side * (@keys.size + pool.pivots)
}
