fn Shelf.names(self) -> List<Text> { @loops.map(entry => entry.sketch.name) }

fn Shelf.add_blank(edit self) {
  if @new_id(0) is some(id) { @put(id, Sketch.blank(@new_name())) }
}

test "a new loop goes at the end, with the lowest number that's unused, until there are six" {
  var shelf = Shelf()
  for _ in 0..2 { shelf.add_blank() }
  shelf.put(1, Sketch.blank("Rocket"))
  for _ in 0..4 { shelf.add_blank() }
  expect shelf.names() == ["Your loop", "Rocket", "Loop 3", "Loop 2", "Loop 4", "Loop 5"]
}

test "a loop that has gone gives way to the next, or else the last, and her only loop stays" {
  var shelf = Shelf()
  for id in [30, 10, 20] { shelf.put(id, Sketch()) }
  for id in [10, 30, 15] { shelf.remove(id) }
  expect [0, 10, 20, 30].map(id => shelf.nearest(id).id) == [0, 20, 20, 20]
  for id in [0, 20] { shelf.remove(id) }
  expect shelf.ids() == [20]
}
