// Each Library here is a tab. They share one storage.
import page
import ./shelf { first_id }
import ./sketch { Cel, Spot, Stroke }

with Storage = page.FakeStorage.new()

fn Library.names(self) -> List<Text> { @shelf.loops.map(entry => entry.sketch.name) }

fn Library.unreadable_ids(self) -> List<Int> { @records.keys().filter(id => @is_unreadable(id)) }

fn Library.not_saved(self) -> List<(Int, Standing)> {
  @records.map((id, record) => (id, record.standing)).filter(((_, standing)) => standing != :saved)
}

fn three_loops() -> Library {
  var tab = Library.open()
  tab.save(9, Sketch.blank("Rocket"))
  tab.save(10, Sketch.blank("Comet"))
  tab
}

test "whatever becomes of one loop's text, it keeps its place, and the others are as they were" {
  before = three_loops().shelf.loops
  place = each(0..3)
  id = before[place].id
  text = each("", "null", `{"name":"Rock`, `{"cels":[],"seat":1,"pace":0}`)
  _ = Storage.set(:unsent, slot_of(id).key, text)
  var tab = Library.open()
  expect tab.shelf.loops == before[..place] + [Entry { id, sketch: Sketch() }] + before[place + 1..]
  expect tab.unreadable_ids() == [id]

  // Work on another loop leaves that text alone, and work on this one keeps a copy.
  tab.save(11, Sketch())
  expect Storage.get(:unsent, slot_of(id).key) == text
  tab.save(id, Sketch.blank("Mended"))
  expect Storage.get(:unsent, "{slot_of(id).key}.unread") == text
  expect Library.open().shelf == tab.shelf and Library.open().unreadable_ids() == []
}

test "a loop that can't be read keeps a name that can" {
  _ = Storage.set(:unsent, slot_of(9).key, `{"name":"Rocket","cels":[]}`)
  expect Library.open().names() == ["Your loop", "Rocket"]
}

test "the first loop stays removed, even if an older page saved it" {
  _ = Storage.set(:local, "sketch", json.encode(Sketch.blank("Old")))
  var tab = three_loops()
  tab.remove(first_id)
  expect Library.open().names() == ["Rocket", "Comet"]
}

test "if two tabs each remove one of her last two loops, she still has one" {
  var tab = three_loops()
  tab.remove(first_id)
  for id in [9, 10] { _ = Storage.set(:unsent, slot_of(id).key, none) }
  if each(true, false) {
    _ = tab.catch_up()
    expect tab.names() == ["Comet"] and Library.open().shelf == tab.shelf
  } else {
    Library.open().save(11, Sketch.blank("Moon"))
    expect Library.open().names() == ["Your loop", "Moon"]
  }
}

test "if two tabs each add a sixth loop at once, neither is lost" {
  var first = three_loops()
  for id in [11, 12] { first.save(id, Sketch()) }
  var second = Library.open()
  first.save(14, Sketch.blank("Mine"))
  second.save(13, Sketch.blank("Yours"))
  expect first.catch_up() == [13] and second.catch_up() == [14]
  expect first.names()[5..] == ["Yours", "Mine"] and first.shelf == second.shelf
  expect not first.shelf.can_grow()
}

type Deed = save(u8, Name) | remove(u8) | catch_up

// One tab has the even ids, and the other has the odd ones. Both keep the first loop.
test "two tabs that work on their own loops lose nothing, however late they hear of each other" (
  deeds: List<(Bool, Deed)>,
) {
  var tabs = [Library.open(), Library.open()], model = Map.of([0], id => (id, Sketch()))
  for (is_second, deed) in deeds {
    side = if is_second { 1 } else { 0 }
    match deed {
      :save(number, name) => {
        id = 1 + side + 2 * Int(number % 3)
        tabs[side].save(id, Sketch.blank(name))
        model[id] = Sketch.blank(name)
      }
      :remove(number) => {
        id = 1 + side + 2 * Int(number % 3)
        tabs[side].remove(id)
        _ = model.swap_remove(id)
      }
      :catch_up => expect tabs[side].catch_up().all(id => id % 2 == side and id > 0)
    }
  }

  wanted = model.keys().sorted().map(id => Entry { id, sketch: model[id] })
  for edit tab in tabs {
    _ = tab.catch_up()
    expect tab.shelf.loops == wanted
  }

  expect Library.open().shelf.loops == wanted
}

test "once another tab has changed a loop that she couldn't save, only a removal replaces it" {
  var storage = page.FakeStorage.new(), tab = Library {}
  with Storage = edit storage { tab = three_loops() }
  id = each(first_id, 9)
  storage.is_full = true
  with Storage = edit storage { tab.add_dot(id, 1) }
  storage.is_full = false
  with Storage = edit storage {
    var other = Library.open()
    for is_ticked in [true, false] {
      other.change_setting(id, :there_and_back(is_ticked))
      expect tab.catch_up() == [] and tab.not_saved() == [(id, :forked)]
    }

    tab.add_dot(id, 2)
    expect Library.open().shelf == other.shelf
    tab.remove(id)
    expect not Library.open().shelf.has(id) and tab.not_saved() == []
  }
}

test "a removal that the storage refuses is made later, unless the loop has changed since her yes" {
  var storage = page.FakeStorage.new(), tab = Library {}
  with Storage = edit storage { tab = three_loops() }
  storage.is_full = true
  with Storage = edit storage { tab.remove(first_id) }
  expect tab.has_failed_save()
  storage.is_full = false
  is_changed = each(false, true)
  with Storage = edit storage {
    if is_changed { Library.open().add_dot(first_id, 1) }
    expect tab.catch_up() == [] and tab.names() == ["Rocket", "Comet"]
    expect Library.open().shelf.has(first_id) == is_changed
    expect tab.has_failed_save() == is_changed and tab.forked_names() == []
  }
}

test "clearing the site's data to make room isn't taken for another tab's change" {
  var storage = page.FakeStorage.new(), tab = Library {}
  with Storage = edit storage {
    tab = three_loops()
    tab.add_dot(first_id, 1)
  }

  storage.is_full = true
  with Storage = edit storage { tab.add_dot(first_id, 2) }
  with Storage = page.FakeStorage.new() {
    expect tab.catch_up() == [9, 10]
    tab.add_dot(first_id, 3)
    expect Library.open().shelf == tab.shelf and tab.not_saved() == []
  }
}

type Move = draw | tick | catch_up | reload

fn Library.dots(self, id: Int) -> List<Stroke> { @shelf.nearest(id).sketch.cels[0].strokes }

fn Library.add_dot(edit self, id: Int, x: Int) {
  dot = Stroke { paint: :ink, brush: :thin, spots: [Spot { x: i16(x), y: 0 }] }
  var sketch = copy @shelf.nearest(id).sketch
  sketch.redraw(0, Cel { strokes: @dots(id) + [dot] })
  @save(id, sketch)
}

// Each move says which tab makes it, on which loop, and whether the storage is full just then.
// Nobody erases, so a stroke can only go missing by being written over.
test "two tabs that work on the same loops lose no saved stroke, however their saves fail" (
  moves: List<(Bool, Bool, Bool, Move)>,
) {
  var storage = page.FakeStorage.new(), tabs = List<Library>()
  with Storage = edit storage { tabs = [three_loops(), Library.open()] }
  for turn, (is_second, is_first_loop, is_full, move) in moves {
    edit tab = tabs[if is_second { 1 } else { 0 }]
    id = if is_first_loop { first_id } else { 9 }
    storage.is_full = is_full
    with Storage = edit storage {
      before = Library.open()
      could_save = not is_full and tab.not_saved() == [] and tab.shelf == before.shelf
      is_ticked = tab.shelf.nearest(id).sketch.is_there_and_back
      match move {
        :draw => tab.add_dot(id, turn)
        :tick => tab.change_setting(id, :there_and_back(not is_ticked))
        :catch_up => _ = tab.catch_up()
        :reload => tab = Library.open()
      }

      after = Library.open()
      for any_id in before.shelf.ids() {
        expect before.dots(any_id).all(dot => after.dots(any_id).has(dot))
      }

      // What she has just changed is saved if it can be, and otherwise it's known not to be.
      if move is :draw | :tick and tab.shelf.nearest(id) != after.shelf.nearest(id) {
        expect not could_save and tab.standing_of(id) != :saved
      }
    }
  }
}
