// Says which values of one key a query asks for.

pub type Edge<K> = inclusive(K) | exclusive(K) | unbounded

// The keys from `low` up to `high`. If `high` comes before `low`, there are none. One that `wraps`
// has the keys from `low` upward, and also the keys up to `high`.
pub data Interval<K> { low: Edge<K> = :unbounded, high: Edge<K> = :unbounded, wraps: Bool = false }

// Whether a scan would select this key. Only claims use it, and it shares no code with a search.
pub spec fn Interval.has(self, key: K, before: fn(K, K) -> Bool) -> Bool {
  clears_low = match @low {
    :inclusive(low) => not before(key, low)
    :exclusive(low) => before(low, key)
    :unbounded => true
  }

  clears_high = match @high {
    :inclusive(high) => not before(high, key)
    :exclusive(high) => before(key, high)
    :unbounded => true
  }

  @is_ordered(before)
    and if @wraps { clears_low or clears_high } else { clears_low and clears_high }
}

// Neither edge comes before itself, as one with a NaN does.
pub spec fn Interval.is_ordered(self, before: fn(K, K) -> Bool) -> Bool {
  not (@low is :inclusive(low) | :exclusive(low) and before(low, low))
    and not (@high is :inclusive(high) | :exclusive(high) and before(high, high))
}

pub fn Interval.all() -> Interval<K> { Interval {} }

// Includes both ends.
pub fn Interval.between(take low: K, take high: K) -> Interval<K> {
  Interval { low: :inclusive(low), high: :inclusive(high) }
}

// Includes `low` but not `high`, so that intervals which meet end to end share no key.
pub fn Interval.half_open(take low: K, take high: K) -> Interval<K> {
  Interval { low: :inclusive(low), high: :exclusive(high) }
}

// The keys of at least `start`, and those of at most `end`. Unless `end` comes before `start`,
// that's every key.
pub fn Interval.wrapping(take start: K, take end: K) -> Interval<K> {
  Interval { low: :inclusive(start), high: :inclusive(end), wraps: true }
}

pub fn Interval.exactly<K: Copy>(key: K) -> Interval<K> { Interval.between(key, key) }

pub fn Interval.at_least(take low: K) -> Interval<K> { Interval { low: :inclusive(low) } }

pub fn Interval.greater_than(take low: K) -> Interval<K> { Interval { low: :exclusive(low) } }

pub fn Interval.at_most(take high: K) -> Interval<K> { Interval { high: :inclusive(high) } }

pub fn Interval.less_than(take high: K) -> Interval<K> { Interval { high: :exclusive(high) } }
