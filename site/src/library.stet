// Keeps this tab's shelf and the browser's storage in step, while other tabs change the storage
// too.
import json { Json }
import ./shelf { Entry, Shelf }
import ./sketch { Name, Sketch }
import ./slots { contents_of, slot_of }

data Label is Json { name: Name }

// What's shown for a loop that can't be read. It keeps its name, if that much can be made out.
fn stand_in(id: Int, text: Str) -> Sketch {
  var sketch = json.try_decode<Sketch>(slot_of(id).older_text() else "") else Sketch()
  if json.try_decode<Label>(text) is some(label) { sketch.name = label.name }
  sketch
}

pub type Library {
  pub readonly shelf: Shelf = Shelf(),
  texts: Map<Int, Text> = Map(),  // These are what this tab last read or wrote.
  pub readonly unreadable: Set<Int> = Set(),
  pub readonly unsaved: Set<Int> = Set(),
  // Another tab has changed these unsaved loops too, so this one will never save them.
  pub readonly forked: Set<Int> = Set(),
}

pub fn Library.open() -> Library {
  var library = Library {}
  _ = library.catch_up()
  library
}

// Takes in what other tabs have done, and returns the ids of the loops that they changed or
// removed.
pub fn Library.catch_up(edit self) -> List<Int> {
  var changed = List<Int>()
  for id in slots.ids() {
    if @read_again(id) { changed.push(id) }
  }

  for id in @shelf.ids() {
    if not @is_removed_elsewhere(id) { continue }
    @forget_text(id)
    if @shelf.can_shrink() {
      @shelf.remove(id)
      _ = @unsaved.swap_remove(id)
      changed.push(id)
    } else {
      // Two tabs have each removed one of her last two loops.
      @unsaved.add(id)
    }
  }

  @save_the_rest()
  changed
}

fn Library.read_again(edit self, id: Int) -> Bool {
  text = contents_of(id).text() else return false
  if @unsaved.has(id) and @is_changed_elsewhere(id) { @forked.add(id) }
  if @texts.get(id) == text or @unsaved.has(id) { return false }
  was_known = @texts.has(id)
  @texts[id] = text
  if json.try_decode<Sketch>(text) is some(sketch) {
    _ = @unreadable.swap_remove(id)
    @shelf.put(id, sketch)
    return true
  }

  // An open page keeps the last loop that it could read.
  @unreadable.add(id)
  if not was_known { @shelf.put(id, stand_in(id, text)) }
  false
}

// This goes by the frames, since the ball may also be the last loop that could be read.
pub fn Library.is_ball_standing_in(self, id: Int) -> Bool {
  @unreadable.has(id) and @shelf.nearest(id).sketch.cels == Sketch().cels
}

// A new loop that couldn't be saved isn't in storage either, but nobody has removed it.
pub fn Library.is_removed_elsewhere(self, id: Int) -> Bool {
  (@texts.has(id) or not @unsaved.has(id)) and contents_of(id).text() is none
}

fn Library.is_changed_elsewhere(self, id: Int) -> Bool {
  contents_of(id) is :saved(text) and @texts.get(id) != text
}

// Whether catching up would remove this loop, or read it again.
pub fn Library.is_behind_on(self, id: Int) -> Bool {
  @is_removed_elsewhere(id) or (not @unsaved.has(id) and @is_changed_elsewhere(id))
}

pub fn Library.save(edit self, id: Int, take sketch: Sketch) {
  // Here and below, her other loops stay just as they were, whether or not the storage has room.
  claim every entry in old @shelf.loops { entry.id == id or @shelf.loops.has(entry) }
  claim @shelf.nearest(id) == Entry { id, sketch: old sketch }

  @shelf.put(id, sketch)
  @write(id)
  @save_the_rest()
}

pub fn Library.set_there_and_back(edit self, id: Int, is_ticked: Bool) {
  // No drawing is added, lost or changed. Only this loop's tick is, if it's still on the shelf.
  claim @shelf.loops.size == old @shelf.loops.size
  claim every place, was in old @shelf.loops {
    spec now = @shelf.loops[place].sketch
    @shelf.loops[place].id == was.id
      and now.cels == was.sketch.cels
      and (now.name, now.seat, now.pace) == (was.sketch.name, was.sketch.seat, was.sketch.pace)
      and now.is_there_and_back
        == if was.id == id { is_ticked } else { was.sketch.is_there_and_back }
  }

  if not @shelf.has(id) { return }
  var sketch = copy @shelf.nearest(id).sketch
  sketch.is_there_and_back = is_ticked
  @save(id, sketch)
}

pub fn Library.remove(edit self, id: Int) {
  claim every entry in old @shelf.loops { entry.id == id or @shelf.loops.has(entry) }

  @shelf.remove(id)
  if not @shelf.has(id) {
    // The loop goes even if what's saved is another tab's version of it.
    @forget_text(id)
    if contents_of(id).text() is some(text) { @texts[id] = text }
  }

  @write(id)
  @save_the_rest()
}

// There may be room for these by now. One that another tab has saved meanwhile is left alone.
fn Library.save_the_rest(edit self) {
  for id in copy @unsaved {
    if contents_of(id).text() == @texts.get(id) { @write(id) }
  }
}

// Has the storage say what the shelf does of this loop.
fn Library.write(edit self, id: Int) {
  claim identical(@shelf, old @shelf)

  // It writes under no other loop's key, and never erases a loop that's on the shelf.
  claim before Storage.set(_, key, text) {
    (key == slot_of(id).key or key == slot_of(id).backup_key())
      and (text is not none or not old @shelf.has(id))
  }

  // It writes over nothing but the text that this tab last read or wrote.
  claim before Storage.set(_, _, _) {
    last contents_of(id) returned found
      and (found is not :saved(_) or found.text() == old @texts.get(id))
  }

  @unsaved.add(id)
  if @is_changed_elsewhere(id) { @forked.add(id) }
  if @forked.has(id) { return }
  if @shelf.has(id) {
    if @unreadable.has(id) and not Storage.set(:unsent, slot_of(id).backup_key(), @texts[id]) {
      return
    }

    text = json.encode(@shelf.nearest(id).sketch)
    if not Storage.set(:unsent, slot_of(id).key, text) { return }
    @forget_text(id)
    @texts[id] = text
  } else {
    if not Storage.set(:unsent, slot_of(id).key, slot_of(id).removal_mark) { return }

    @forget_text(id)
  }

  _ = @unsaved.swap_remove(id)
}

fn Library.forget_text(edit self, id: Int) {
  _ = @texts.swap_remove(id)
  _ = @unreadable.swap_remove(id)
  _ = @forked.swap_remove(id)
}
