// Where the loops are in the browser's storage. Each has a key of its own, and there's no list of
// them. So two tabs never write over each other's loops, and one bad text can't cost her another.
// Loops are saved in :unsent, which is the only area that outlasts a crash.
import json
import ./shelf { first_id }
import ./sketch { Sketch }

// Every loop's key begins with this.
pub const base_key = "sketch"

pub data Slot {
  key: Text,
  older_key: Text? = none,     // An older page may have left the loop under this key, in :local.
  removal_mark: Text? = none,  // This is what's left under the key once the loop is removed.
  starts_as_ball: Bool = false,
}

// The first loop is kept where her only loop used to be. A new visitor has it too, as the ball, so
// an empty key can't mean that it was removed.
pub fn slot_of(id: Int) -> Slot {
  if id != first_id { return Slot { key: "{base_key}/{id}" } }
  Slot { key: base_key, older_key: base_key, removal_mark: "removed", starts_as_ball: true }
}

// The ids of all the slots that may hold a loop.
pub fn ids() -> List<Int> {
  [first_id] + Storage.keys(:unsent).filter_map(key => key.strip_prefix("{base_key}/")?.to_int())
}

// A text that's `saved` is really in the storage. One that's `implied` is the ball's, for a slot
// that starts as the ball and has had nothing put in it.
pub type Contents = empty | saved(Text) | implied(Text)

pub fn Contents.text(self) -> Text? {
  match self {
    :empty => none
    :saved(text) | :implied(text) => text
  }
}

pub fn contents_of(id: Int) -> Contents {
  slot = slot_of(id)
  if Storage.get(:unsent, slot.key) is some(text) {
    return if slot.removal_mark == text { :empty } else { :saved(text) }
  }

  if slot.older_text() is some(text) { return :saved(text) }
  if slot.starts_as_ball { :implied(json.encode(Sketch())) } else { :empty }
}

pub fn Slot.older_text(self) -> Text? { Storage.get(:local, try @older_key) }

// A text that can't be read is copied here before a loop is saved in its place.
pub fn Slot.backup_key(self) -> Text { "{@key}.unread" }
