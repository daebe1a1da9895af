// A press on the pad that hasn't ended yet. It's only shown until then, and is saved as one edit.
import ./easel
import ./edits
import ./sketch { Cel, Spot, Stroke }
import ./toolbox

// `cel` is what the press has made of the frame so far.
data Gesture { pointer: Int, last: Spot, cel: Cel, is_erasing: Bool }

var under_way: Gesture? = none

pub live on_pad = @under_way?.cel else easel.drawing.cels[easel.frame]
pub live held_pointer = @under_way?.pointer

pub fn press(pointer: Int, spot: Spot) {
  if @under_way is not none { return }
  var cel = @on_pad
  if toolbox.is_erasing {
    cel.erase(spot, spot)
  } else {
    cel.strokes.push(Stroke { paint: toolbox.paint, brush: toolbox.brush, spots: [spot] })
  }

  @under_way = Gesture { pointer, last: spot, cel, is_erasing: toolbox.is_erasing }
}

pub fn drag(pointer: Int, spot: Spot) {
  if edit @under_way is some(held) {
    if held.pointer != pointer or held.last == spot { return }
    if held.is_erasing {
      held.cel.erase(held.last, spot)
    } else {
      held.cel.strokes[held.cel.strokes.size - 1].spots.push(spot)
    }

    held.last = spot
  }
}

pub fn release(pointer: Int) {
  if @under_way?.pointer == pointer { finish() }
}

// Whatever else edits the frames, or chooses a frame or a loop, calls this first. So a stroke stays
// where it began.
pub fn finish() {
  held = @under_way.take() else return
  edits.redraw_frame(held.cel)
}

pub fn abandon() { @under_way = none }

// A page that's reloaded or closed never hears the stroke end.
task save_on_leaving {
  loop {
    await Window.wait_for(["pagehide"])
    finish()
  }
}
