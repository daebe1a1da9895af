// The pad that a frame is drawn on, and the tools for it.
import icons { Icon }
import ./easel
import ./edits
import ./gesture
import ./picture { Paint, picture_height, picture_width, tint_of }
import ./questions
import ./sketch { Brush, Spot }
import ./still { Ground, Marks }
import ./toolbox

// A stroke can run off the pad, and this is farther than any screen lets it go.
const farthest_spot = 10_000

fn spot_of(event: PointerEvent) -> Spot {
  scale = picture_width / event.width
  Spot { x: whole(event.x * scale), y: whole(event.y * scale) }
}

fn whole(units: F64) -> i16 {
  i16(units.round().to_int_clamped(-farthest_spot, farthest_spot))
}

// The keys move a pen, which a gesture takes for one more pointer. No real one has this id.
const pen_pointer = -1
const short_step = 4.0
const long_step = 20.0

var pen = Spot { x: whole(picture_width / 2), y: whole(picture_height / 2) }
live is_pen_down = gesture.held_pointer == pen_pointer

fn press_key(event: KeyEvent) {
  if event.ctrl or event.alt or event.meta { return }
  step = if event.shift { long_step } else { short_step }
  match event.key {
    "ArrowLeft" => move_pen(-step, 0)
    "ArrowRight" => move_pen(step, 0)
    "ArrowUp" => move_pen(0, -step)
    "ArrowDown" => move_pen(0, step)
    " " => if not event.repeat { lift_or_lower_pen() }
    else => return
  }

  event.prevent_default()
}

fn move_pen(across: F64, down: F64) {
  @pen = Spot {
    x: whole((F64(@pen.x) + across).clamp(0, picture_width)),
    y: whole((F64(@pen.y) + down).clamp(0, picture_height)),
  }

  gesture.drag(pen_pointer, @pen)
}

fn lift_or_lower_pen() {
  if @is_pen_down { lift_pen() } else { gesture.press(pen_pointer, @pen) }
}

fn lift_pen() { gesture.release(pen_pointer) }

fn press_pointer(event: PointerEvent) {
  if event.button != 0 { return }
  lift_pen()
  gesture.press(event.id, spot_of(event))
}

pub view Pad() {
  live count = easel.drawing.cels.size
  live run = easel.drawing.run()
  live previous = easel.drawing.cels[@run[(easel.frame - 1).floor_mod(@run.size)]]

  <svg
    id="pad"
    viewBox="0 0 {picture_width} {picture_height}"
    role="application"
    tabindex="0"
    aria-label="Drawing pad, on frame {easel.frame + 1} of {@count}"
    aria-describedby="pen-keys"
    on.keydown={press_key(event)}
    on.blur={lift_pen()}
    on.pointerdown={press_pointer(event)}
    on.pointermove={gesture.drag(event.id, spot_of(event))}
    on.pointerup={gesture.release(event.id)}
    on.pointercancel={gesture.release(event.id)}
  >
    <Ground tint={tint_of(easel.frame, @count)}/>
    <g class="previous"><Marks marks={@previous.picture()}/></g>
    <g class="current"><Marks marks={gesture.on_pad.picture()}/></g>
    <circle class="pen" class.down={@is_pen_down} cx={@pen.x} cy={@pen.y} r="3"/>
  </svg>
}

pub view Tools() {
  <div class="paints" role="group" aria-label="Paint">
    for paint in Paint.all {
      <button
        aria-label={paint.label}
        aria-pressed={paint == toolbox.paint and not toolbox.is_erasing}
        style.background-color={paint.color}
        on.click={toolbox.choose_paint(paint)}
      ></button>
    }
  </div>
  <div class="buttons" role="group" aria-label="Brush">
    for brush in Brush.all {
      <button
        aria-pressed={brush == toolbox.brush and not toolbox.is_erasing}
        on.click={toolbox.choose_brush(brush)}
      >
        {brush.label}
      </button>
    }
    <button aria-pressed={toolbox.is_erasing} on.click={toolbox.choose_eraser()}>"Eraser"</button>
  </div>
  <div class="buttons">
    <button disabled={not edits.can_undo} on.click={edits.step_back()}>
      <Icon name={icons.undo_2}/>"Undo"
    </button>
    <button disabled={not edits.can_redo} on.click={edits.step_forward()}>
      <Icon name={icons.redo_2}/>"Redo"
    </button>
    <button on.click={questions.start_afresh()}>"Start afresh"</button>
  </div>
}
