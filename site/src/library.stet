// Keeps this tab's shelf and the browser's storage in step, while other tabs change the storage
// too.
import json { Json }
import ./shelf { Entry, Shelf }
import ./sketch { Name, Setting, Sketch }
import ./slots { Contents, contents_of, slot_of }

data Label is Json { name: Name }

// What's shown for a loop that can't be read. It keeps its name, if that much can be made out.
fn stand_in(id: Int, text: Str) -> Sketch {
  var sketch = json.try_decode<Sketch>(slot_of(id).older_text() else "") else Sketch()
  if json.try_decode<Label>(text) is some(label) { sketch.name = label.name }
  sketch
}

// What this tab last found or left in a loop's slot.
type Known =
  | nothing
  | readable(Text)
  | unreadable(Text)
  | discarded(Text?)  // She has removed the loop, but the storage wouldn't let this be erased.

// Whether the storage has this tab's latest change to a loop, which may be its removal. A change
// that's `unsaved` will be tried again. One that's `forked` never will, since another tab has
// changed the loop too.
type Standing = saved | unsaved | forked

// All that a tab knows of one loop, apart from what's on its shelf. Any mix of the two can occur,
// except that what's `discarded` isn't `saved`.
data Record { known: Known = :nothing, standing: Standing = :saved }

// What has happened to a loop's slot since this tab last read or wrote it.
type News =
  | unchanged
  | changed(Text)
  | removed
  | reset(Text)  // It's the ball again, as after the site's data is cleared. That's nobody's work.

pub type Library {
  pub readonly shelf: Shelf = Shelf(),
  records: Map<Int, Record> = Map(),
  queue: Set<Int> = Set(),  // This only gives the order in which failed saves are tried again.
}
  claim every id: Int { @queue.has(id) == (@standing_of(id) != :saved) }

pub fn Library.open() -> Library {
  var library = Library {}
  _ = library.catch_up()
  library
}

// The one way in which a tab finds out what others have done to a loop.
fn Library.look(self, id: Int) -> News {
  known = @known_text(id)
  match contents_of(id) {
    :saved(text) => if known == text { :unchanged } else { :changed(text) }
    :implied(text) => if known == text { :unchanged } else { :reset(text) }

    // A new loop that couldn't be saved isn't in storage either, but nobody has removed it.
    :empty => if known is none and @standing_of(id) != :saved { :unchanged } else { :removed }
  }
}

pub fn Library.is_removed_elsewhere(self, id: Int) -> Bool { @look(id) is :removed }

// Whether catching up would remove this loop, or take in another tab's version of it.
pub fn Library.is_behind_on(self, id: Int) -> Bool {
  match @look(id) {
    :removed => true
    :changed(_) => @standing_of(id) == :saved
    :unchanged | :reset(_) => false
  }
}

// Takes in what other tabs have done, and returns the ids of the loops that they changed or
// removed.
pub fn Library.catch_up(edit self) -> List<Int> {
  var changed = List<Int>()
  for id in slots.ids() {
    is_saved = @standing_of(id) == :saved
    match @look(id) {
      :changed(text) | :reset(text) if is_saved => if @take_in(id, text) { changed.push(id) }
      :changed(_) => @set_standing(id, :forked)
      else => {}
    }
  }

  for id in @shelf.ids() {
    if not @is_removed_elsewhere(id) { continue }
    if @shelf.can_shrink() {
      @shelf.remove(id)
      @forget(id)
      changed.push(id)
    } else {
      // Two tabs have each removed one of her last two loops, so this one is saved again.
      @set_known(id, :nothing)
      @set_standing(id, :unsaved)
    }
  }

  @retry_all()
  changed
}

// Returns false if the text can't be read. An open page then keeps the last version that could be.
fn Library.take_in(edit self, id: Int, text: Str) -> Bool {
  if json.try_decode<Sketch>(text) is some(sketch) {
    @set_known(id, :readable(text))
    @shelf.put(id, sketch)
    return true
  }

  if @known_text(id) is none { @shelf.put(id, stand_in(id, text)) }
  @set_known(id, :unreadable(text))
  false
}

pub fn Library.is_unreadable(self, id: Int) -> Bool {
  @records.get(id) is some(record) and record.known is :unreadable(_)
}

// This goes by the frames, since the ball may also be the last loop that could be read.
pub fn Library.is_ball_standing_in(self, id: Int) -> Bool {
  @is_unreadable(id) and @shelf.nearest(id).sketch.cels == Sketch().cels
}

// The loops on her shelf that this tab will never save, since another has changed them too.
pub fn Library.forked_names(self) -> List<Name> {
  @shelf.loops.filter(entry => @standing_of(entry.id) == :forked).map(entry => entry.sketch.name)
}

// Whether any other change isn't saved. A removal counts even if it's forked, as it has no name.
pub fn Library.has_failed_save(self) -> Bool {
  @records.any((_, record) => record.standing == :unsaved or record.known is :discarded(_))
}

pub fn Library.save(edit self, id: Int, take sketch: Sketch) {
  // Here and below, her other loops stay just as they were, whether or not the storage has room.
  claim every entry in old @shelf.loops { entry.id == id or @shelf.loops.has(entry) }
  claim @shelf.nearest(id) == Entry { id, sketch: old sketch }

  @shelf.put(id, sketch)
  @write(id)
  @retry_all()
}

pub fn Library.change_setting(edit self, id: Int, setting: Setting) {
  // No drawing is added, lost or changed. Only this one setting is, if its loop is still there.
  claim @shelf.loops.size == old @shelf.loops.size
  claim every place, entry in old @shelf.loops {
    spec was = entry.sketch
    spec now = @shelf.loops[place].sketch
    spec asked = if entry.id == id { some(setting) } else { none }
    @shelf.loops[place].id == entry.id
      and now.cels == was.cels
      and now.name == (if asked is some(:name(name)) { name } else { was.name })
      and now.seat == (if asked is some(:seat(seat)) { seat } else { was.seat })
      and now.pace == (if asked is some(:pace(pace)) { pace } else { was.pace })
      and now.is_there_and_back
        == (if asked is some(:there_and_back(tick)) { tick } else { was.is_there_and_back })
  }

  if not @shelf.has(id) { return }
  var sketch = copy @shelf.nearest(id).sketch
  sketch.set(setting)
  @save(id, sketch)
}

// The loop goes even if what's saved is another tab's version of it, so this doesn't look first.
pub fn Library.remove(edit self, id: Int) {
  claim every entry in old @shelf.loops { entry.id == id or @shelf.loops.has(entry) }

  @shelf.remove(id)
  if not @shelf.has(id) { @erase(id) }
  @retry_all()
}

// There may be room for these by now.
fn Library.retry_all(edit self) {
  claim identical(@shelf, old @shelf)

  for id in copy @queue { @retry(id) }
}

fn Library.retry(edit self, id: Int) {
  claim identical(@shelf, old @shelf)

  // A removal that had to wait erases nothing that has been saved since her yes.
  claim before Library.erase(_, _) {
    last contents_of(id) returned found and holds_nothing_but(found, old @known_text(id))
  }

  if @standing_of(id) == :forked or @look(id) is not :unchanged { return }
  if @shelf.has(id) { @write(id) } else { @erase(id) }
}

spec fn holds_nothing_but(contents: Contents, known: Str?) -> Bool {
  if contents is :saved(text) { known == text }
}

// Saves the shelf's version of a loop, unless another tab has changed it.
fn Library.write(edit self, id: Int) {
  proved require @shelf.has(id)
  claim identical(@shelf, old @shelf)

  // It writes under no other loop's key, and erases nothing.
  claim before Storage.set(_, key, text) {
    (key == slot_of(id).key or key == "{slot_of(id).key}.unread") and text is not none
  }

  // It writes over nothing but the text that this tab last read or wrote.
  claim before Storage.set(_, _, _) {
    last contents_of(id) returned found and holds_nothing_but(found, old @known_text(id))
  }

  if @standing_of(id) == :forked or @look(id) is :changed(_) {
    @set_standing(id, :forked)
    return
  }

  @set_standing(id, :unsaved)
  slot = slot_of(id)
  if @is_unreadable(id) and not Storage.set(:unsent, slot.backup_key(), @known_text(id)) { return }
  text = json.encode(@shelf.nearest(id).sketch)
  if not Storage.set(:unsent, slot.key, text) { return }
  @set_known(id, :readable(text))
  @set_standing(id, :saved)
}

// Empties the slot of a loop that she has removed, whatever is in it.
fn Library.erase(edit self, id: Int) {
  // It never erases a loop that's on the shelf, and touches no other loop's key.
  proved require not @shelf.has(id)
  claim identical(@shelf, old @shelf)
  claim before Storage.set(_, key, text) {
    key == slot_of(id).key and text == slot_of(id).removal_mark
  }

  slot = slot_of(id)
  if Storage.set(:unsent, slot.key, slot.removal_mark) {
    @forget(id)
  } else {
    @set_known(id, :discarded(contents_of(id).text()))
    @set_standing(id, :unsaved)
  }
}

fn Library.known_text(self, id: Int) -> Str? {
  match (try @records.get(id)).known {
    :nothing => none
    :readable(text) | :unreadable(text) => text
    :discarded(text) => try text
  }
}

fn Library.standing_of(self, id: Int) -> Standing { @records.get(id)?.standing else :saved }

fn Library.set_known(edit self, id: Int, take known: Known) {
  @records.get_or_insert(id, Record {}).known = known
}

fn Library.set_standing(edit self, id: Int, standing: Standing) {
  @records.get_or_insert(id, Record {}).standing = standing
  if standing == :saved { _ = @queue.swap_remove(id) } else { @queue.add(id) }
}

fn Library.forget(edit self, id: Int) {
  _ = @records.swap_remove(id)
  _ = @queue.swap_remove(id)
}
