// The state of the rider's drawing. Every finished change is saved at once.
import browser
import storage
import extra/undo
import widgets/dialog
import ./fence { Pace, Seat }
import ./picture { Paint }
import ./sketch { Brush, Cel, Sketch, Spot, Stroke }

// A press of the pointer that hasn't ended yet, and what it has made of the frame so far.
data Gesture { pointer: Int, last: Spot, cel: Cel, is_erasing: Bool }

var history = undo.History<Sketch>.new(max_steps: 100)
var gesture: Gesture? = none
var chosen_frame = 0

pub var is_open = false
pub var paint = Paint.ink
pub var brush = Brush.medium
pub var is_erasing = false

// Only :unsent outlasts a crash. A loop that an older page left in :local is still read.
live from_older_page = storage.slot("sketch", Sketch())

live saved =
  storage.slot("sketch", @from_older_page.value, area: :unsent, on.outside_change: forget_edits())

// An older page's loop only matters until one has been saved in its place.
var has_newer_save = false

pub live is_unreadable =
  @saved.is_unreadable or (@from_older_page.is_unreadable and not @has_newer_save)

// This asks the storage, since a slot holds a value even if it couldn't be saved.
task notice_newer_save {
  restart on @saved.found is none, @saved.has_failed

  @has_newer_save = Storage.get(:unsent, "sketch") is not none
}

pub live drawing = @saved.value
pub live frame = min(@chosen_frame, @drawing.cels.size - 1)
pub live on_pad = @gesture?.cel else @drawing.cels[@frame]
pub live held_pointer = @gesture?.pointer
pub live can_undo = @history.can_undo()
pub live can_redo = @history.can_redo()

// Undoing or finishing an edit from before another tab's change would erase that tab's work. So
// would a yes to a question that was asked before it.
fn forget_edits() {
  @history.clear()
  @gesture = none
  start_afresh.stop()
}

pub fn open() { @is_open = true }

pub fn close() {
  finish_gesture()
  @is_open = false
}

pub fn choose_frame(at: Int) {
  finish_gesture()
  @chosen_frame = at
}

pub fn choose_paint(choice: Paint) {
  @paint = choice
  @is_erasing = false
}

pub fn choose_brush(choice: Brush) {
  @brush = choice
  @is_erasing = false
}

pub fn choose_eraser() { @is_erasing = true }

pub fn press(pointer: Int, spot: Spot) {
  if @gesture is not none { return }
  var cel = @on_pad
  if @is_erasing {
    cel.erase(spot, spot)
  } else {
    cel.strokes.push(Stroke { paint: @paint, brush: @brush, spots: [spot] })
  }

  @gesture = Gesture { pointer, last: spot, cel, is_erasing: @is_erasing }
}

pub fn drag(pointer: Int, spot: Spot) {
  if edit @gesture is some(held) {
    if held.pointer != pointer or held.last == spot { return }
    if held.is_erasing {
      held.cel.erase(held.last, spot)
    } else {
      held.cel.strokes[held.cel.strokes.size - 1].spots.push(spot)
    }

    held.last = spot
  }
}

pub fn release(pointer: Int) {
  if @gesture?.pointer == pointer { finish_gesture() }
}

// A page that's reloaded or closed never hears the stroke end.
task save_on_leaving {
  loop {
    await Window.wait_for(["pagehide"])
    finish_gesture()
  }
}

// Whatever else changes the loop calls this first, so a stroke stays on the frame where it began.
fn finish_gesture() {
  held = @gesture.take() else return
  var next = copy @drawing
  next.redraw(@frame, held.cel)
  save(next)
}

fn save(next: Sketch) {
  if next == @drawing { return }
  @history.record(@drawing)
  @saved.set(next)
}

fn change(make_change: fn(edit Sketch)) {
  finish_gesture()
  var next = copy @drawing
  make_change(edit next)
  save(next)
}

// It asks first, since Undo doesn't outlast a reload.
pub action start_afresh() {
  skip if running

  finish_gesture()
  if not @drawing.is_blank() {
    is_sure = await dialog.confirm(
      "Wipe all {@drawing.cels.size} frames?",
      accept: "Wipe them",
      decline: "Keep them",
      is_destructive: true,
    )
    if not is_sure { return }
  }

  change(it => it.wipe())
  @chosen_frame = 0
  @is_erasing = false
}

// Left to the browser, Escape would close the studio too, unless a real click had opened each.
task withdraw_question_on_escape {
  run while start_afresh.running

  document.on_keydown(
    event => if event.key == "Escape" {
      event.prevent_default()
      start_afresh.stop()
    },
    capture: true,
  )
}

// Puts a frame after the chosen one, and turns to it.
pub fn add_frame(take cel: Cel) {
  after = @frame + 1
  change(it => it.insert(after, cel))
  @chosen_frame = after
}

pub fn delete_frame() {
  at = @frame
  change(it => it.remove(at))
}

pub fn move_frame(from: Int, to: Int) {
  change(it => it.move(from, to))
  @chosen_frame = to
}

// The seat and the pace are settings, which Undo leaves alone.
pub fn order_fence(seat: Seat, pace: Pace) { save_with(@drawing, seat, pace) }

fn save_with(take version: Sketch, seat: Seat, pace: Pace) {
  version.seat = seat
  version.pace = pace
  @saved.set(version)
}

pub fn step_back() {
  finish_gesture()
  var earlier = copy @drawing
  if @history.undo(edit earlier) { restore(earlier) }
}

pub fn step_forward() {
  finish_gesture()
  var later = copy @drawing
  if @history.redo(edit later) { restore(later) }
}

// Turns to the first frame that differs, so that she can see what was undone.
fn restore(version: Sketch) {
  for at, cel in reverse version.cels {
    if @drawing.cels.get(at) != cel { @chosen_frame = at }
  }

  save_with(version, @drawing.seat, @drawing.pace)
}
