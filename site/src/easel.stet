// The state of the rider's loops, and of the one that she's drawing. Every finished change is saved
// at once.
import storage
import extra/undo
import ./library { Library }
import ./loop_files
import ./questions
import ./sketch { Cel, Setting, Sketch, Spot, Stroke }
import ./slots
import ./toolbox

// A press of the pointer that hasn't ended yet, and what it has made of the frame so far.
data Gesture { pointer: Int, last: Spot, cel: Cel, is_erasing: Bool }

pub var kept = Library.open()
var histories = Map<Int, undo.History<Sketch>>()
var gesture: Gesture? = none
var chosen_frame = 0

pub var chosen = @kept.shelf.loops[0].id
pub var is_open = false

live other_tabs = storage.watch(slots.base_key, on.outside_change: catch_up())

pub live shelf = @kept.shelf
pub live drawing = @shelf.nearest(@chosen).sketch
pub live is_unreadable = @kept.is_unreadable(@chosen)
pub live is_ball_standing_in = @kept.is_ball_standing_in(@chosen)
pub live frame = min(@chosen_frame, @drawing.cels.size - 1)
pub live on_pad = @gesture?.cel else @drawing.cels[@frame]
pub live held_pointer = @gesture?.pointer
pub live can_undo = @histories.get(@chosen)?.can_undo() == true
pub live can_redo = @histories.get(@chosen)?.can_redo() == true

pub fn catch_up() {
  for id in @kept.catch_up() { forget_edits(id) }
  if not @shelf.can_shrink() { questions.withdraw_removal() }
}

// Undoing or finishing an edit from before another tab's change would erase that tab's work. So
// would a yes to a question that was asked before it.
fn forget_edits(id: Int) {
  _ = @histories.swap_remove(id)
  if id != @chosen { return }
  @gesture = none
  questions.withdraw()
  turn_to(@shelf.nearest(id).id)
}

fn turn_to(id: Int) {
  if id == @chosen { return }
  questions.withdraw()
  @chosen = id
  loop_files.forget_refusal()
  @chosen_frame = 0
}

pub fn open() { @is_open = true }

pub fn close() {
  finish_gesture()
  @is_open = false
  loop_files.forget_refusal()
}

pub fn choose_loop(id: Int) {
  finish_gesture()
  turn_to(@shelf.nearest(id).id)
}

pub fn add_blank_loop() {
  catch_up()
  add_loop(Sketch.blank(@shelf.new_name()))
}

// The time keeps a removed loop's id from coming back, and chance keeps two tabs' ids apart.
pub fn add_loop(take sketch: Sketch) {
  finish_gesture()
  id = @shelf.new_id(Clock.now().ms() * 1000 + Random.below(1000)) else return
  @kept.save(id, sketch)
  turn_to(id)
}

pub fn remove_chosen() {
  id = @chosen
  @kept.remove(id)
  forget_edits(id)
}

pub fn choose_frame(at: Int) {
  finish_gesture()
  @chosen_frame = at
}

pub fn press(pointer: Int, spot: Spot) {
  if @gesture is not none { return }
  var cel = @on_pad
  if toolbox.is_erasing {
    cel.erase(spot, spot)
  } else {
    cel.strokes.push(Stroke { paint: toolbox.paint, brush: toolbox.brush, spots: [spot] })
  }

  @gesture = Gesture { pointer, last: spot, cel, is_erasing: toolbox.is_erasing }
}

pub fn drag(pointer: Int, spot: Spot) {
  if edit @gesture is some(held) {
    if held.pointer != pointer or held.last == spot { return }
    if held.is_erasing {
      held.cel.erase(held.last, spot)
    } else {
      held.cel.strokes[held.cel.strokes.size - 1].spots.push(spot)
    }

    held.last = spot
  }
}

pub fn release(pointer: Int) {
  if @gesture?.pointer == pointer { finish_gesture() }
}

// A page that's reloaded or closed never hears the stroke end.
task save_on_leaving {
  loop {
    await Window.wait_for(["pagehide"])
    finish_gesture()
  }
}

// Whatever else changes or chooses a loop calls this first, so a stroke stays where it began.
pub fn finish_gesture() {
  held = @gesture.take() else return
  var next = copy @drawing
  next.redraw(@frame, held.cel)
  save(next)
}

fn save(next: Sketch) {
  if next == @drawing { return }
  @histories.get_or_insert(@chosen, undo.History<Sketch>.new(max_steps: 100)).record(@drawing)
  keep(next)
}

// Another tab's change or removal ends this edit, even if this tab hasn't yet heard of it.
fn keep(take version: Sketch) {
  if @kept.is_behind_on(@chosen) { catch_up_soon() } else { @kept.save(@chosen, version) }
}

// This waits for the edit to end, since the rest of it would fall on the loop that's chosen next.
action catch_up_soon() {
  skip if running

  await next_draw()
  catch_up()
}

fn change(make_change: fn(edit Sketch)) {
  finish_gesture()
  var next = copy @drawing
  make_change(edit next)
  save(next)
}

// Puts a frame after the chosen one, and turns to it.
pub fn add_frame(take cel: Cel) {
  after = @frame + 1
  change(it => it.insert(after, cel))
  @chosen_frame = after
}

pub fn delete_frame() {
  at = @frame
  change(it => it.remove(at))
}

pub fn move_frame(from: Int, to: Int) {
  change(it => it.move(from, to))
  @chosen_frame = to
}

pub fn wipe_frames() {
  change(it => it.wipe())
  @chosen_frame = 0
}

// A setting isn't a step to undo. If another tab has changed the loop, it's made on that version.
pub fn change_setting(setting: Setting) {
  if catch_up_on_chosen() and not @is_ball_standing_in { @kept.change_setting(@chosen, setting) }
}

// Returns false if the loop has gone, and so another is now chosen.
pub fn catch_up_on_chosen() -> Bool {
  id = @chosen
  if @kept.is_behind_on(id) { catch_up() }
  @chosen == id
}

pub fn step_back() {
  finish_gesture()
  var earlier = copy @drawing
  if @can_undo and @histories[@chosen].undo(edit earlier) { restore(earlier) }
}

pub fn step_forward() {
  finish_gesture()
  var later = copy @drawing
  if @can_redo and @histories[@chosen].redo(edit later) { restore(later) }
}

// Turns to the first frame that differs, so that she can see what was undone.
fn restore(take version: Sketch) {
  for at, cel in reverse version.cels {
    if @drawing.cels.get(at) != cel { @chosen_frame = at }
  }

  keep(@drawing.with_frames_of(version))
}
