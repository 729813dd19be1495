part of rangetree

// What a build knew of each record, in the order that they were given: which had equal keys, and
// the ranks that they got.
spec data History { x_ties: Ties, y_ties: Ties, x_by_record: List<u32>, y_by_record: List<u32> }

spec fn History.breaks_ties(self) -> Bool {
  @x_ties.is_broken_by(@y_ties, @x_by_record) and @y_ties.is_broken_by(@x_ties, @y_by_record)
}

// Each record is at the place of the point that has its two ranks.
spec fn RangeTree.has_points(self, records: [Record]) -> Bool {
  @layers.is_built()
    and @layers.x_by_y.size
      == @records.size
      == records.size
      == @history.x_by_record.size
      == @history.y_by_record.size
    and is_permutation(@records, records)
    and every place, record in @records {
      index = @index_at(place)
      identical(record, records[index])
        and @history.x_by_record[index] == @layers.x_at(place)
        and @history.y_by_record[index] == @layers.y_at(place)
    }
}

proof fn RangeTree.records_follow_points(self, records: [Record], place_by_x: [u32]) {
  require @layers.is_built(),
    @layers.has_places(place_by_x),
    is_shuffle(@history.x_by_record),
    is_shuffle(@history.y_by_record)
  require @layers.x_by_y.size
    == @records.size
    == records.size
    == @history.x_by_record.size
    == @history.y_by_record.size
  require every index, rank in @history.y_by_record {
    @layers.x_by_y[rank] == @history.x_by_record[index]
  }

  require is_permutation(@records, records)
  require every index, rank in @history.x_by_record {
    place_by_x[rank] < @records.size and identical(@records[place_by_x[rank]], records[index])
  }

  claim @has_points(records)

  prove every place, record in @records {
    index = @index_at(place)
    identical(record, records[index])
      and @history.x_by_record[index] == @layers.x_at(place)
      and @history.y_by_record[index] == @layers.y_at(place)
  } by {
    shuffle.has_number(@history.x_by_record, @layers.x_at(place))
  }
}

// This is the one lemma that needs the keys. The others need only what they select, and their
// order.
proof fn RangeTree.stages_join(
  self,
  records: [Record],
  x_of: fn(Record) -> X,
  x_before: fn(X, X) -> Bool,
  y_of: fn(Record) -> Y,
  y_before: fn(Y, Y) -> Bool,
) {
  require @x_axis.is_for(@history.x_ties, records, x_of, x_before)
  require @y_axis.is_for(@history.y_ties, records, y_of, y_before)
  require @has_points(records), @history.breaks_ties()
  claim @agrees_with(
    records,
    is_match: (record, x, y) => x.has(x_of(record), x_before) and y.has(y_of(record), y_before),
    compare: (a, b) => (sign(x_of(a), x_of(b), x_before), sign(y_of(a), y_of(b), y_before)),
  )

  prove every x: Interval<X> {
    every y: Interval<Y> {
      every place, record in @records {
        @selects(place, x, y) == (x.has(x_of(record), x_before) and y.has(y_of(record), y_before))
      }
    }
  } by {
    @x_axis.selects_as_scan(x, @layers.x_at(place), x_of(record), x_before)
    @y_axis.selects_as_scan(y, @layers.y_at(place), y_of(record), y_before)
  }

  @places_stand_for_records(
    records,
    is_match: (record, x, y) => x.has(x_of(record), x_before) and y.has(y_of(record), y_before),
    compare: (a, b) => (sign(x_of(a), x_of(b), x_before), sign(y_of(a), y_of(b), y_before)),
  )
}

spec fn RangeTree.selects_matches(
  self,
  is_match: fn(Record, Interval<X>, Interval<Y>) -> Bool,
) -> Bool {
  every x: Interval<X> {
    every y: Interval<Y> {
      every place, record in @records { @selects(place, x, y) == is_match(record, x, y) }
    }
  }
}

// Comparing two records' ranks is the same as sorting the records.
spec fn RangeTree.ranks_follow(
  self,
  records: [Record],
  compare: fn(Record, Record) -> (Int, Int),
) -> Bool {
  @history.x_by_record.size == @history.y_by_record.size == records.size
    and every a in 0..records.size {
      every b in 0..records.size {
        (@history.x_by_record[a] < @history.x_by_record[b])
            == sorts_before(a, b, :x, :ascending, records, compare)
          and (@history.y_by_record[a] < @history.y_by_record[b])
            == sorts_before(a, b, :y, :ascending, records, compare)
      }
    }
}

proof fn RangeTree.places_stand_for_records(
  self,
  records: [Record],
  is_match: fn(Record, Interval<X>, Interval<Y>) -> Bool,
  compare: fn(Record, Record) -> (Int, Int),
) {
  require @is_built(), @has_points(records)
  require @selects_matches(is_match), @ranks_follow(records, compare)
  claim @agrees_with(records, is_match, compare)

  prove every x: Interval<X> {
    every y: Interval<Y> {
      @selected_count(x, y) == records.count(record => is_match(record, x, y))
    }
  } by {
    counting.same_answers(
      @records,
      record => is_match(record, x, y),
      range_list(0, @records.size),
      place => @selects(place, x, y),
    )
  }

  @ranks_sort_records(records, is_match, compare)
}

// The places are the records' indexes in another order. A place is selected and comes first just
// when its record matches and sorts first, so there are as many of the one as of the other.
proof fn RangeTree.ranks_sort_records(
  self,
  records: [Record],
  is_match: fn(Record, Interval<X>, Interval<Y>) -> Bool,
  compare: fn(Record, Record) -> (Int, Int),
) {
  require @has_points(records), @selects_matches(is_match), @ranks_follow(records, compare)
  claim @agrees_with_sort(records, is_match, compare)

  indexes = range_list(0, records.size).map(place => @index_at(place))
  prove every place, index in indexes {
    every earlier in 0..place { indexes[earlier] != index }
  } by {
    @layers.ranks_differ(:x, earlier, place)
  }

  prove every place in 0..records.size {
    every query: Query<X, Y> {
      @position(place, query) == range_list(0, records.size).count(
        other => 0 <= other < records.size
          and is_match(records[other], query.x, query.y)
          and sorts_before(other, @index_at(place), query.key, query.direction, records, compare)
      )
    }
  } by {
    shuffle.counts_alike(
      indexes,
      at => @selects(at, query.x, query.y)
        and @layers.comes_first(at, place, query.key, query.direction),
      other => 0 <= other < records.size
        and is_match(records[other], query.x, query.y)
        and sorts_before(other, @index_at(place), query.key, query.direction, records, compare),
    )
  }
}

// The layers select the same places for this region as the axes do for the intervals.
spec fn RangeTree.is_region_of(self, x: Interval<X>, y: Interval<Y>, region: Region) -> Bool {
  @layers.can_answer_with_gaps(region) and every place in 0..@records.size {
    @layers.selects_with_gaps(place, region) == @selects(place, x, y)
  }
}

proof fn RangeTree.region_sorts_alike(
  self,
  x: Interval<X>,
  y: Interval<Y>,
  region: Region,
  key: SortKey,
  direction: Direction,
) {
  require @is_built(), @is_region_of(x, y, region)
  claim @layers.selected_count(region) == @selected_count(x, y)
  claim every place in 0..@records.size {
    @layers.position(place, region, key, direction)
      == @position(place, Query { x, y, key, direction })
  }
}
