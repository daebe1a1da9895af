// The rider's loops, and which loop and frame she's working on. Every finished change is saved at
// once. One to a loop's frames comes from edits.stet, through `save_frames_unless_behind`, and one
// to the rest of a loop goes through `change_setting`.
import storage
import ./edits
import ./gesture
import ./library { Library }
import ./loop_files
import ./questions
import ./sketch { Setting, Sketch }
import ./slots

pub var kept = Library.open()
var chosen_frame = 0

pub var chosen = @kept.shelf.loops[0].id
pub var is_open = false

live other_tabs = storage.watch(slots.base_key, on.outside_change: catch_up())

pub live shelf = @kept.shelf
pub live drawing = @shelf.nearest(@chosen).sketch
pub live is_unreadable = @kept.is_unreadable(@chosen)
pub live is_ball_standing_in = @kept.is_ball_standing_in(@chosen)
pub live frame = min(@chosen_frame, @drawing.cels.size - 1)

pub fn catch_up() {
  for id in @kept.catch_up() { drop_work_on(id) }
  if not @shelf.can_shrink() { questions.withdraw_removal() }
}

// Undoing or finishing an edit from before another tab's change would erase that tab's work. So
// would a yes to a question that was asked before it.
fn drop_work_on(id: Int) {
  edits.forget_steps(id)
  if id != @chosen { return }
  gesture.abandon()
  questions.withdraw()
  turn_to(@shelf.nearest(id).id)
}

fn turn_to(id: Int) {
  if id == @chosen { return }
  questions.withdraw()
  @chosen = id
  loop_files.forget_refusal()
  @chosen_frame = 0
}

pub fn open() { @is_open = true }

pub fn close() {
  gesture.finish()
  @is_open = false
  loop_files.forget_refusal()
}

pub fn choose_loop(id: Int) {
  gesture.finish()
  turn_to(@shelf.nearest(id).id)
}

pub fn add_blank_loop() {
  catch_up()
  add_loop(Sketch.blank(@shelf.new_name()))
}

// The time keeps a removed loop's id from coming back, and chance keeps two tabs' ids apart.
pub fn add_loop(take sketch: Sketch) {
  gesture.finish()
  id = @shelf.new_id(Clock.now().ms() * 1000 + Random.below(1000)) else return
  @kept.save(id, sketch)
  turn_to(id)
}

pub fn remove_chosen() {
  id = @chosen
  @kept.remove(id)
  drop_work_on(id)
}

pub fn choose_frame(at: Int) {
  gesture.finish()
  @chosen_frame = at
}

// Gives the chosen loop this version's frames, and leaves its settings alone. If another tab has
// changed or removed the loop, the edit is dropped, as if this tab had heard of that in time.
pub fn save_frames_unless_behind(take version: Sketch) {
  if @kept.is_behind_on(@chosen) {
    catch_up_soon()
  } else {
    @kept.save(@chosen, @drawing.with_frames_of(version))
  }
}

// This waits for the edit to end, since the rest of it would fall on the loop that's chosen next.
action catch_up_soon() {
  skip if running

  await next_draw()
  catch_up()
}

// A setting isn't a step to undo. If another tab has changed the loop, it's made on that version.
pub fn change_setting(setting: Setting) {
  if catch_up_on_chosen() and not @is_ball_standing_in { @kept.change_setting(@chosen, setting) }
}

// Returns false if the loop has gone, and so another is now chosen.
pub fn catch_up_on_chosen() -> Bool {
  id = @chosen
  if @kept.is_behind_on(id) { catch_up() }
  @chosen == id
}
