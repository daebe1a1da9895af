// The canvas, which is painted again only when something that it shows has changed or been lost.
import browser
import ./drag
import ./easel
import ./program { changed_walls, frames_on, screen_on, walls_in_lap }
import ./ride
import ./scene/camera { Camera }
import ./scene/mural { blank_canvas, paint_mural }
import ./scene/scene { Scratch, Venue, paint_scene }
import ./shelf { Shelf }

// This much of the window's height is left for the title and the controls. In a short window,
// the style sheet packs them closer, and the tickets lie below.
const dashboard_height = 210
const packed_dashboard_height = 140
const widest_canvas = 3200.0

// Glare is soft, so it can be worked out in fewer rows than the canvas has.
const glare_rows = 256

var window_size = Window.size()

task follow_window {
  loop {
    await Window.wait_for(["resize"])
    @window_size = Window.size()
  }
}

// A device that can't keep up, such as one with no GPU, gets a canvas with fewer pixels.
const slow_frame_ms = 40.0
const slow_frames_allowed = 20

var is_coarse = false

task watch_frame_rate {
  run while ride.bicycle.speed > 0 and not @is_coarse

  var last_frame = await Window.next_frame(), slow_frames = 0
  while slow_frames <= slow_frames_allowed {
    now = await Window.next_frame()
    slow_frames = if now - last_frame > slow_frame_ms { slow_frames + 1 } else { 0 }
    last_frame = now
  }

  @is_coarse = true
}

// A strip is barely a pixel wide on an ordinary screen, so the canvas has more pixels than that.
fn canvas_size(window_width: Int, window_height: Int, sharpness: F64) -> (Int, Int) {
  width = F64(max(window_width, 1))
  room = max(window_height - packed_dashboard_height, window_height / 2 + 1)
  height = min(F64(min(max(window_height - dashboard_height, 280), room)), width * 1.1)
  density = sharpness * min(if width < 700 { 3.0 } else { 2.0 }, widest_canvas / width)
  ((width * density).to_int_clamped(), (height * density).to_int_clamped())
}

expect canvas_size(1280, 800, 1) == (2560, 1180)
expect canvas_size(400, 800, 1) == (1200, 1320)
expect canvas_size(844, 390, 1) == (1688, 500)

live size = canvas_size(@window_size.0, @window_size.1, if @is_coarse { 0.5 } else { 1.0 })
live camera = Camera { eye: ride.bicycle.eye, width: F64(@size.0), height: F64(@size.1) }
live showing = (@camera, ride.wall, ride.has_fences, @restarts)

// When the browser's graphics restart, it gives back each canvas in its own time, and blank.
var restarts = 0
var lost_murals = Set<Int>()

// Waiting for a frame lets one painting do for all the canvases that come back together.
action note_restart() {
  skip if running

  _ = await Window.next_frame()
  @restarts += 1
}

fn blank_mural(wall: Int) -> CanvasRenderingContext2D {
  pen = blank_canvas(1, 1)
  pen.canvas.on_contextrestored(_ => {
    @lost_murals.add(wall)
    note_restart()
  })

  pen
}

// A venue for each wall of a lap, and the shelf as it was when they were painted.
data Lap { shelf: Shelf, venues: List<Venue> = [] }

// Her walls are painted when one comes or goes, or she leaves the studio. It isn't after every
// stroke.
fn is_out_of_date(lap: Lap) -> Bool {
  if easel.is_open { lap.shelf.ids() != easel.shelf.ids() } else { lap.shelf != easel.shelf }
}

// Paints each wall that's new, or has changed, or has been lost.
fn bring_up_to_date(edit lap: Lap) {
  var changed = List<Int>()
  if is_out_of_date(lap) {
    changed = changed_walls(lap.shelf, easel.shelf)
    lap.shelf = easel.shelf
  }

  walls = walls_in_lap(lap.shelf)
  lap.venues.truncate(walls)
  for wall in 0..walls {
    if wall == lap.venues.size {
      lap.venues.push(paint_venue(blank_mural(wall), wall, lap.shelf))
    } else if changed.has(wall) or @lost_murals.has(wall) {
      lap.venues[wall] = paint_venue(lap.venues[wall].mural, wall, lap.shelf)
    }
  }

  @lost_murals.clear()
}

fn paint_venue(mural: CanvasRenderingContext2D, wall: Int, shelf: Shelf) -> Venue {
  paint_mural(mural, frames_on(wall, shelf))
  Venue { screen: screen_on(wall, shelf), mural }
}

fn keep_painted(canvas: HTMLCanvasElement) {
  pen = canvas.get_context("2d", alpha: false) else return
  scratch = Scratch { light: blank_canvas(1, 1), glare: blank_canvas(1, 1) }
  for kept in [pen, scratch.light, scratch.glare] {
    kept.canvas.on_contextrestored(_ => note_restart())
  }

  var lap = Lap { shelf: easel.shelf }
  loop {
    bring_up_to_date(edit lap)
    resize(canvas, @size.0, @size.1)
    resize(scratch.light.canvas, scratch.light.canvas.width, @size.1)
    resize(scratch.glare.canvas, @size.0, glare_rows)
    painted = @showing
    paint_scene(pen, scratch, @camera, lap.venues, ride.wall, ride.has_fences)
    await until @showing != painted or is_out_of_date(lap)
  }
}

// Setting a canvas's size is slow, even if it's the size that it has.
fn resize(canvas: HTMLCanvasElement, width: Int, height: Int) {
  if canvas.width != width { canvas.width = width }
  if canvas.height != height { canvas.height = height }
}

pub view Stage() {
  <canvas
    id="lane"
    role="img"
    aria-label="The view from the bicycle"
    on.pointerdown={drag.take_hold(event)}
    on.pointermove={drag.follow(event)}
    on.pointerup={drag.let_go(event)}
    on.pointercancel={drag.let_go(event)}
    on.mount={await keep_painted(element)}
  ></canvas>
}
