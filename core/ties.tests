type Id = Int where 0 <= it < 4

fn ties_of(keys: [Id]) -> Ties {
  distinct = Set.of(keys).keys().sorted()
  Ties {
    ids: keys.map(key => u32(distinct.count(other => other < key))),
    starts: distinct.map(key => u32(keys.count(other => other < key))),
  }
}

test "a tie goes by the other key, and then by the order that the records came in" (
  keys: [(Id, Id)],
) {
  Points { x_by_record, y_by_x } =
    break_ties(ties_of(keys.map(key => key.0)), ties_of(keys.map(key => key.1)))

  indexes = List.filled_by(keys.size, index => index)
  in_order = indexes.map(index => u32(index))
  expect indexes.sorted_by(at => (keys[at].0, keys[at].1, at)).map(at => x_by_record[at])
    == in_order
  expect indexes.sorted_by(at => (keys[at].1, keys[at].0, at)).map(at => y_by_x[x_by_record[at]])
    == in_order
}
