// The dialog in which the rider draws her own loops.
import icons { Icon }
import widgets/dialog
import widgets/shortcuts
import widgets/tabs
import ./easel
import ./edits
import ./fence { fastest_pace, slowest_pace }
import ./handlebars { Slider }
import ./pad { Pad, Tools }
import ./program { own_screen }
import ./rack { Rack }
import ./reel { FrameButtons, Reel }
import ./ride
import ./units {
  centimeters_text, distance_step, farthest, meters_text, nearest, speed_step, speed_text,
}

type Step = back | forward

fn commands() -> List<shortcuts.Command<Step>> {
  [
    shortcuts.Command { id: :back, label: "Undo", keys: "mod+z" },
    shortcuts.Command { id: :forward, label: "Redo", keys: "mod+shift+z" },
  ]
}

var listener = shortcuts.Listener()

fn press_key(event: KeyEvent) {
  step = @listener.press(event, commands()) else return
  match step {
    :back => edits.step_back()
    :forward => edits.step_forward()
  }
}

pub fn enter_studio() {
  ride.brake()
  if ride.show is :own(id) { easel.choose_loop(id) }
  easel.open()
}

fn ride_past() {
  easel.close()
  ride.go_to(:own(easel.chosen))
  ride.take_seat()
}

pub view Studio() {
  <dialog.AlertDialog
    class="studio"
    role="dialog"
    aria-label="Draw a loop"
    on.close={easel.close()}
    on.keydown={press_key(event)}
  >
    <header>
      <h2>"Paint your own wall"</h2>
      <button on.click={easel.close()}>"Close"</button>
    </header>
    <Rack/>
    <p class="hints">
      <span>
        "Move things a little in each frame. The frame before shows faintly, and bold shapes work best."
      </span>
      <span id="pen-keys">
        "The arrows move the pen, and go farther with Shift. Space lowers it and lifts it."
      </span>
    </p>
    // The key ends a drag of a frame or a slider, if another tab removes its loop meanwhile.
    <tabs.Panel id="shelf"><Workbench key={easel.chosen}/></tabs.Panel>
  </dialog.AlertDialog>
}

view Workbench() {
  <div class="workbench">
    <div class="paper">
      if easel.is_unreadable {
        <p class="unreadable" role="status">"Your saved loop couldn't be read."</p>
      }
      <Pad/>
    </div>
    <div class="tools">
      <Tools/>
      <FrameButtons/>
      <FenceOrder/>
      <button class="primary" disabled={easel.drawing.is_blank()} on.click={ride_past()}>
        <Icon name={icons.bike}/>
        if easel.drawing.is_blank() { "Draw something first" } else { "Ride past it" }
      </button>
    </div>
    <Reel/>
  </div>
}

// She says how, where and how fast the loop should play, and sees the fence that's sized for that.
view FenceOrder() {
  live seat = easel.drawing.seat
  live pace = easel.drawing.pace
  live sized = own_screen(easel.drawing).fence

  <div class="fence-order">
    <label>
      <input
        type="checkbox"
        disabled={easel.is_ball_standing_in}
        checked={easel.drawing.is_there_and_back}
        on.change={easel.change_setting(:there_and_back(checked))}
      />
      "There and back"
    </label>
    <Slider
      label="Seen from"
      reading={meters_text(@seat)}
      amount={@seat}
      low={nearest}
      high={farthest}
      step={distance_step}
      is_disabled={easel.is_ball_standing_in}
      on.slide={easel.change_setting(:seat(value))}
    />
    <Slider
      label="Ridden at"
      reading={speed_text(@pace)}
      amount={@pace}
      low={slowest_pace}
      high={fastest_pace}
      step={speed_step}
      is_disabled={easel.is_ball_standing_in}
      on.slide={easel.change_setting(:pace(value))}
    />
    <p>
      "Your fence will have pickets " <b>{centimeters_text(@sized.picket())}</b>
      " wide and " <b>{centimeters_text(@sized.gap)}</b>
      " apart, standing " <b>{centimeters_text(@sized.setback)}</b> " from the wall."
    </p>
  </div>
}
