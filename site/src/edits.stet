// Changes to the chosen loop's frames. Each is a step that can be undone.
import extra/undo
import ./easel
import ./gesture
import ./sketch { Cel, Sketch }

const most_steps = 100

var histories = Map<Int, undo.History<Sketch>>()

pub live can_undo = @histories.get(easel.chosen)?.can_undo() == true
pub live can_redo = @histories.get(easel.chosen)?.can_redo() == true

// This is how a gesture ends.
pub fn redraw_frame(cel: Cel) {
  at = easel.frame
  take_step(it => it.redraw(at, cel))
}

// Puts a frame after the chosen one, and turns to it.
pub fn add_frame(take cel: Cel) {
  gesture.finish()
  after = easel.frame + 1
  take_step(it => it.insert(after, cel))
  easel.choose_frame(after)
}

pub fn delete_frame() {
  gesture.finish()
  at = easel.frame
  take_step(it => it.remove(at))
}

pub fn move_frame(from: Int, to: Int) {
  gesture.finish()
  take_step(it => it.move(from, to))
  easel.choose_frame(to)
}

pub fn wipe_frames() {
  gesture.finish()
  take_step(it => it.wipe())
  easel.choose_frame(0)
}

fn take_step(make_change: fn(edit Sketch)) {
  var next = copy easel.drawing
  make_change(edit next)
  if next == easel.drawing { return }
  @histories.get_or_insert(easel.chosen, undo.History<Sketch>.new(max_steps: most_steps))
    .record(easel.drawing)
  easel.save_frames_unless_behind(next)
}

pub fn step_back() {
  gesture.finish()
  var earlier = copy easel.drawing
  if @can_undo and @histories[easel.chosen].undo(edit earlier) { restore(earlier) }
}

pub fn step_forward() {
  gesture.finish()
  var later = copy easel.drawing
  if @can_redo and @histories[easel.chosen].redo(edit later) { restore(later) }
}

// Turns to the first frame that differs, so that she can see what was undone.
fn restore(take version: Sketch) {
  for at, cel in reverse version.cels {
    if easel.drawing.cels.get(at) != cel { easel.choose_frame(at) }
  }

  easel.save_frames_unless_behind(version)
}

pub fn forget_steps(id: Int) { _ = @histories.swap_remove(id) }
