// The row of frames under the pad.
import extra/sortable { Sortable }
import ./easel
import ./edits
import ./gesture
import ./picture { tint_of }
import ./sketch { Cel }
import ./still { Still }
import ./strips { most_frames }

// Frames have no ids of their own, so these follow them through a drag.
var ids = List.filled_by(most_frames, i => i)

fn reorder(move: sortable.Move<Int>) {
  id = @ids.remove(move.from.index)
  @ids.insert(move.to.index, id)
  edits.move_frame(move.from.index, move.to.index)
}

pub view Reel() {
  live rows = List.filled_by(easel.drawing.cels.size, at => (@ids[at], at))

  <Sortable
    class="reel"
    items={@rows}
    id={row => row.0}
    name={row => "frame {row.1 + 1}"}
    label="Frames"
    flow={:across}
    on.move={reorder(value)}
  >
    view row(frame) { <Thumbnail at={frame.1}/> }
  </Sortable>
}

pub view FrameButtons() {
  <div class="buttons" role="group" aria-label="This frame">
    <button disabled={not easel.drawing.can_grow()} on.click={edits.add_frame(Cel {})}>
      "Add frame"
    </button>
    <button disabled={not easel.drawing.can_grow()} on.click={edits.add_frame(gesture.on_pad)}>
      "Duplicate"
    </button>
    <button disabled={not easel.drawing.can_shrink()} on.click={edits.delete_frame()}>
      "Delete"
    </button>
  </div>
}

view Thumbnail(at: Int) {
  cel = easel.drawing.cels.get(at) else return

  <button
    class="thumbnail"
    aria-label="Frame {at + 1}"
    aria-current={at == easel.frame}
    on.click={easel.choose_frame(at)}
  >
    <Still marks={cel.picture()} tint={tint_of(at, easel.drawing.cels.size)}/>
    <span>"{at + 1}"</span>
  </button>
}
