// The rider's loops, in the order that she added them.
import ./sketch { Name, Sketch }

const most_loops = 6

// The loop that she starts with has this id.
pub const first_id = 0

// A loop keeps its id for good, whatever becomes of its name or its neighbors.
pub data Entry { key id: Int, sketch: Sketch }

pub type Shelf { pub readonly loops: List<Entry> }
  claim @loops.size >= 1
  // So no two loops share an id, and every tab puts them in the same order.
  claim every later in 0..@loops.size {
    every earlier in 0..later { @loops[earlier].id < @loops[later].id }
  }

pub fn Shelf.new() -> Shelf { Shelf { loops: [Entry { id: first_id, sketch: Sketch() }] } }

pub fn Shelf.ids(self) -> List<Int> { @loops.map(entry => entry.id) }

pub fn Shelf.has(self, id: Int) -> Bool { @loops.any(entry => entry.id == id) }

pub fn Shelf.can_grow(self) -> Bool { @loops.size < most_loops }

pub fn Shelf.can_shrink(self) -> Bool { @loops.size > 1 }

// Where this loop is. If it has gone, that's where the next one is, or else just past the end.
pub fn Shelf.place_of(self, id: Int) -> Int {
  claim 0 <= result <= @loops.size
  claim every place in 0..@loops.size { (place < result) == (@loops[place].id < id) }

  @loops.find_where(entry => entry.id >= id) else @loops.size
}

// This loop, or if it has gone the next one, or else the last.
pub fn Shelf.nearest(self, id: Int) -> read Entry {
  claim if @has(id) { result.id == id }

  @loops[min(@place_of(id), @loops.size - 1)]
}

// Replaces the loop that has this id, or adds it in its place. The others stay as they were.
pub fn Shelf.put(edit self, id: Int, take sketch: Sketch) {
  spec before = old @loops
  spec place = old @place_of(id)
  spec rest = if old @has(id) { place + 1 } else { place }
  claim @loops == before[..place] + [Entry { id, sketch: old sketch }] + before[rest..]

  at = @place_of(id)
  if @has(id) { @loops[at].sketch = sketch } else { @loops.insert(at, Entry { id, sketch }) }
}

// Takes off just this loop, unless it's her only one.
pub fn Shelf.remove(edit self, id: Int) {
  spec before = old @loops
  spec place = old @place_of(id)
  claim if old @has(id) and before.size > 1 {
    before[place].id == id and @loops == before[..place] + before[place + 1..]
  } else {
    @loops == before
  }

  if @has(id) and @can_shrink() { _ = @loops.remove(@place_of(id)) }
}

// An id that puts a loop at the end, and so in no other's place. It's none if the shelf is full.
pub fn Shelf.new_id(self, wanted: Int) -> Int? {
  claim (result is none) == (@loops.size >= 6)
  claim if result is some(id) { @place_of(id) == @loops.size and not @has(id) }

  if not @can_grow() { return none }
  max(wanted, @loops[@loops.size - 1].id + 1)
}

pub fn Shelf.new_name(self) -> Name {
  var number = 2
  while @loops.any(entry => entry.sketch.name == "Loop {number}") { number += 1 }
  "Loop {number}"
}
