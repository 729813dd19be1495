// Says which values of one key a query asks for.

pub type Edge<K> = inclusive(K) | exclusive(K) | unbounded

// The keys from `low` up to `high`. If `high` comes before `low`, there are none.
pub data Interval<K> { low: Edge<K> = :unbounded, high: Edge<K> = :unbounded }

// Whether a scan would select this key. Only claims use it, and it shares no code with a search.
pub spec fn Interval.has(self, key: K, before: fn(K, K) -> Bool) -> Bool {
  clears_low = match @low {
    :inclusive(low) => not before(key, low)
    :exclusive(low) => before(low, key)
    :unbounded => true
  }

  clears_high = match @high {
    :inclusive(high) => not before(high, key)
    :exclusive(high) => before(key, high)
    :unbounded => true
  }

  @is_ordered(before) and clears_low and clears_high
}

// Neither edge comes before itself, as one with a NaN does.
pub spec fn Interval.is_ordered(self, before: fn(K, K) -> Bool) -> Bool {
  not (@low is :inclusive(low) | :exclusive(low) and before(low, low))
    and not (@high is :inclusive(high) | :exclusive(high) and before(high, high))
}

pub fn Interval.all() -> Interval<K> { Interval {} }

// Includes both ends.
pub fn Interval.between(take low: K, take high: K) -> Interval<K> {
  Interval { low: :inclusive(low), high: :inclusive(high) }
}

// Includes `low` but not `high`, so that intervals which meet end to end share no key.
pub fn Interval.half_open(take low: K, take high: K) -> Interval<K> {
  Interval { low: :inclusive(low), high: :exclusive(high) }
}

pub fn Interval.exactly<K: Copy>(key: K) -> Interval<K> { Interval.between(key, key) }

pub fn Interval.at_least(take low: K) -> Interval<K> { Interval { low: :inclusive(low) } }

pub fn Interval.greater_than(take low: K) -> Interval<K> { Interval { low: :exclusive(low) } }

pub fn Interval.at_most(take high: K) -> Interval<K> { Interval { high: :inclusive(high) } }

pub fn Interval.less_than(take high: K) -> Interval<K> { Interval { high: :exclusive(high) } }
