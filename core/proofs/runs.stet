// Shows that reading a run visits the place of each of its points once.
part of layers

// A point's position in the layer at this depth, or -1 if there's none at this place.
spec fn Layers.entry_of(self, depth: Int, place: Int) -> Int {
  opaque

  if not (0 <= depth < @layers.size and 0 <= place < @x_by_y.size) { return -1 }
  position_of(@x_by_y, @layers[depth].node_bits, @y_at(place))
}

spec fn Layers.place_of(self, depth: Int, entry: Int) -> Int {
  if not (0 <= depth < @layers.size) { return -1 }
  position_of(@x_by_y, @leaf_bits(), source_of(@x_by_y, @layers[depth].node_bits, entry))
}

spec fn Layers.run_has_entry(self, run: Run, entry: Int) -> Bool {
  run.depth < @layers.size
    and run.entries.start <= entry < run.entries.end
    and entry < @layers[run.depth].digits.size
    and run.digits.has(@layers[run.depth].digits[entry])
}

spec fn Layers.run_has(self, run: Run, place: Int) -> Bool {
  @run_has_entry(run, @entry_of(run.depth, place))
}

// The run is within one node, of a layer that knows its points' places.
spec fn Layers.can_read(self, run: Run) -> Bool {
  opaque

  claim if result {
    @is_built() and run.depth < @layers.size and run.entries.end <= @x_by_y.size
  }

  if not @is_built() or run.depth >= @layers.size { return false }

  layer = @layers[run.depth]
  run.entries.end
      <= min(node_of(run.entries.start, layer.node_bits) + (1 << layer.node_bits), @x_by_y.size)
    and (run.depth + 1 == @layers.size or not layer.places.is_empty())
}

spec fn Layers.can_read_all(self, queue: Queue) -> Bool {
  queue.count <= runs_at_once and every at in 0..queue.count { @can_read(queue.runs[at]) }
}

spec fn Layers.is_packing_of(self, run: Run, packing: Packing?) -> Bool {
  if run.depth >= @layers.size { return false }

  layer = @layers[run.depth]
  Packing { node_start, width, in_node } = packing else return layer.places.is_empty()
  not layer.places.is_empty()
    and node_start == run.entries.start >> layer.node_bits << layer.node_bits
    and width == layer.node_bits.ceil_div(8)
    and in_node == (1 << layer.node_bits) - 1
}

// Since `earlier`, just the run's entries from `start` up to `end` have been visited.
spec fn Layers.has_read(
  self,
  run: Run,
  start: Int,
  end: Int,
  earlier: [Size],
  visited: [Size],
) -> Bool {
  every place: Size {
    is_due = @run_has(run, place) and start <= @entry_of(run.depth, place) < end
    visited.count_of(place) == earlier.count_of(place) + Int(is_due)
  }
}

// How many of the first `count` runs have this place.
spec fn Layers.times_in(self, runs: [Run], count: Int, place: Int) -> Int {
  if count <= 0 or count > runs.size { return 0 }
  @times_in(runs, count - 1, place) + Int(@run_has(runs[count - 1], place))
}

spec fn Layers.times_found(self, queue: Queue, place: Size) -> Int {
  queue.visited.count_of(place) + @times_in(queue.runs, queue.count, place)
}

proof fn Layers.entry_has_one_place(self, depth: Int, entry: Int) {
  require @is_built(), 0 <= depth < @layers.size, 0 <= entry < @x_by_y.size
  claim every place: Size {
    (@entry_of(depth, place) == entry) == (place == @place_of(depth, entry))
  } by {
    bits = @layers[depth].node_bits
    nodes.position_is_filled(@x_by_y, bits, entry)
    nodes.point_is_dealt(@x_by_y, @leaf_bits(), source_of(@x_by_y, bits, entry))
    if place < @x_by_y.size {
      nodes.position_is_filled(@x_by_y, @leaf_bits(), place)
      nodes.point_is_dealt(@x_by_y, bits, @y_at(place))
    }
  }
}

proof fn Layers.place_is_read(self, run: Run, entry: Size) {
  require @can_read(run), run.entries.has(entry)

  spec layer = @layers[run.depth]
  spec bits = layer.node_bits
  claim if layer.places.is_empty() {
    @place_of(run.depth, entry) == entry
  } else {
    start = entry * bits.ceil_div(8)
    start + 4 <= layer.places.size
      and @place_of(run.depth, entry)
        == (run.entries.start >> bits << bits) + (layer.places.load_le32(start) & ((1 << bits) - 1))
  }

  (at, place) = (source_of(@x_by_y, bits, entry), @place_of(run.depth, entry))
  nodes.position_is_filled(@x_by_y, bits, entry)
  if layer.places.is_empty() { return }

  nodes.same_position(@x_by_y, bits, @leaf_bits(), at)
  nodes.stays_in_node(@x_by_y, bits, @leaf_bits(), at)
  is_unpacked(layer.places, bits, entry, place)
  mask_is_offset(place, bits)
}

proof fn is_unpacked(places: [u8], bits: Bits, at: Int, place: Size) {
  require is_packed(places, bits.ceil_div(8), at, place)

  spec start = at * bits.ceil_div(8)
  claim 0 <= start <= places.size - 4
    and places.load_le32(start) & ((1 << bits) - 1) == place & ((1 << bits) - 1)
}

proof fn Layers.digit_is_a_child(self, depth: Int, entry: Int) {
  require @is_built(), 0 <= depth < @layers.size, 0 <= entry < @x_by_y.size

  spec layer = @layers[depth]
  claim entry < layer.digits.size
    and layer.child_bits <= layer.node_bits
    and layer.digits[entry] < 1 << (layer.node_bits - layer.child_bits)
}

proof fn Layers.gap_is_empty(self, run: Run, line: Size, mask: u64, from: Int, to: Int) {
  require run.depth < @layers.size,
    @layers[run.depth].is_mask_of(run.entries, run.digits, line, mask)
  require 0 <= from <= to <= 64, every k in from..to { not has_bit(mask, k) }

  spec start = line * line_size
  claim every place: Size {
    not (@run_has(run, place) and start + from <= @entry_of(run.depth, place) < start + to)
  }
}
