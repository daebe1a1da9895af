// The dialog in which the rider draws her own loop.
import icons { Icon }
import widgets/dialog
import ./easel
import ./pad { Pad, Tools }
import ./reel { Reel }
import ./ride

pub fn enter_studio() {
  ride.brake()
  easel.open()
}

fn ride_past() {
  easel.close()
  ride.go_to(:own)
  ride.take_seat()
}

pub view Studio() {
  <dialog.AlertDialog
    class="studio"
    role="dialog"
    aria-label="Draw a loop"
    on.close={easel.close()}
  >
    <header>
      <h2>"Paint your own wall"</h2>
      <button on.click={easel.close()}>"Close"</button>
    </header>
    <p>
      "Move things a little in each frame. The frame before shows faintly, and bold shapes work best."
    </p>
    <div class="workbench">
      <Pad/>
      <div class="tools">
        <Tools/>
        <button class="primary" disabled={easel.drawing.is_blank()} on.click={ride_past()}>
          <Icon name={icons.bike}/>
          if easel.drawing.is_blank() { "Draw something first" } else { "Ride past it" }
        </button>
      </div>
      <Reel/>
    </div>
  </dialog.AlertDialog>
}
