// The pad that a frame is drawn on, and the tools for it.
import icons { Icon }
import ./easel
import ./picture { Paint, picture_height, picture_width, tint_of }
import ./sketch { Brush, Spot }
import ./still { Ground, Marks }

// A stroke can run off the pad, and this is farther than any screen lets it go.
const farthest_spot = 10_000

fn spot_of(event: PointerEvent) -> Spot {
  scale = picture_width / event.width
  Spot { x: whole(event.x * scale), y: whole(event.y * scale) }
}

fn whole(units: F64) -> i16 {
  i16(units.round().to_int_clamped(-farthest_spot, farthest_spot))
}

pub view Pad() {
  live count = easel.drawing.cels.size
  live previous = easel.drawing.cels[(easel.frame - 1).floor_mod(@count)]

  <svg
    id="pad"
    viewBox="0 0 {picture_width} {picture_height}"
    role="img"
    aria-label="Drawing pad, on frame {easel.frame + 1} of {@count}"
    on.pointerdown={if event.button == 0 { easel.press(event.id, spot_of(event)) }}
    on.pointermove={easel.drag(event.id, spot_of(event))}
    on.pointerup={easel.release(event.id)}
    on.pointercancel={easel.release(event.id)}
  >
    <Ground tint={tint_of(easel.frame, @count)}/>
    <g class="previous"><Marks marks={@previous.picture()}/></g>
    <g class="current"><Marks marks={easel.on_pad.picture()}/></g>
  </svg>
}

pub view Tools() {
  <div class="paints" role="group" aria-label="Paint">
    for paint in Paint.all {
      <button
        aria-label={paint.label}
        aria-pressed={paint == easel.paint and not easel.is_erasing}
        style.background-color={paint.color}
        on.click={easel.choose_paint(paint)}
      ></button>
    }
  </div>
  <div class="buttons" role="group" aria-label="Brush">
    for brush in Brush.all {
      <button
        aria-pressed={brush == easel.brush and not easel.is_erasing}
        on.click={easel.choose_brush(brush)}
      >
        {brush.label}
      </button>
    }
    <button aria-pressed={easel.is_erasing} on.click={easel.choose_eraser()}>"Eraser"</button>
  </div>
  <div class="buttons">
    <button disabled={not easel.can_undo} on.click={easel.step_back()}>
      <Icon name={icons.undo_2}/>"Undo"
    </button>
    <button disabled={not easel.can_redo} on.click={easel.step_forward()}>
      <Icon name={icons.redo_2}/>"Redo"
    </button>
    <button disabled={easel.drawing.is_blank()} on.click={easel.start_afresh()}>
      "Start afresh"
    </button>
  </div>
}
