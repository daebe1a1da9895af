// Paints all that the rider sees, from the back to the front.
import browser
import ../lane { Screen, from_wall, garden_length, plot_at, wall_start }
import ../units { Eye, in_meters }
import ./backdrop { paint_backdrop }
import ./road { paint_road }
import ./shadow { paint_shadow }
import ./sign { paint_sign }
import ./camera { Camera, Flat }
import ./glare { paint_glare }
import ./light { gather_light, paint_light }
import ./screen { paint_fence, paint_wall }

// There's one of these for each wall of a lap, in order.
pub data Venue { screen: Screen, mural: CanvasRenderingContext2D }

// Canvases to work in, which are kept only because making one is slow.
pub data Scratch { light: CanvasRenderingContext2D, glare: CanvasRenderingContext2D }

// What stands on one plot, as the camera sees it. The eye is measured from the start of its wall.
data Plot {
  screen: Screen,
  mural: HTMLCanvasElement,
  eye: Eye,
  wall: Flat,
  fence: Flat,
  sign: Flat,
  number_on_sign: Int,
}

// The plot that's this many steps along the lane from the camera's.
fn plot_near(camera: Camera, venues: [Venue], her_wall: Int, step: Int) -> Plot {
  along_lane = plot_at(camera.eye.along) + step
  in_lap = (her_wall + step).floor_mod(venues.size)
  (venue, start) = (venues[in_lap], wall_start(along_lane))
  Plot {
    screen: venue.screen,
    mural: venue.mural.canvas,
    eye: from_wall(camera.eye, along_lane),
    wall: camera.flat(in_meters(venue.screen.fence.setback), origin: start),
    fence: camera.flat(0, origin: start),
    sign: camera.flat(0, origin: start - garden_length / 3),
    number_on_sign: in_lap + 1,
  }
}

// `her_wall` says which of the venues is on the camera's plot.
pub fn paint_scene(
  pen: CanvasRenderingContext2D,
  scratch: Scratch,
  camera: Camera,
  venues: [Venue],
  her_wall: Int,
  has_fences: Bool,
) {
  // It can't read a clock or draw a random number, so only the camera can make anything move.
  claim never uses Clock
  claim never uses Random
  claim never uses Window

  // A wall is never painted over anything nearer. Fences and signs stand in front of every wall.
  claim before paint_wall(_, _, screen, _) {
    not paint_fence called
      and not paint_sign called
      and every paint_wall(_, _, earlier, _) returned _ {
        earlier.fence.setback >= screen.fence.setback
      }
  }

  paint_backdrop(pen, camera)
  plots = [-1, 0, 1].map(step => plot_near(camera, venues, her_wall, step))
  far_to_near = plots.sorted_by(plot => -plot.screen.fence.setback)
  for plot in far_to_near { paint_wall(pen, plot.wall, plot.screen, plot.mural) }

  // A line of sight from a gap to its own wall stays in that plot, so no other wall hides its
  // light.
  for plot in far_to_near {
    Plot { screen, mural, wall, fence, eye, .. } = plot
    if has_fences and gather_light(scratch.light, fence, wall, screen, mural, eye) is some(light) {
      paint_light(pen, wall, screen, light)
      paint_fence(pen, fence, screen)
      paint_glare(pen, scratch.glare, fence, wall, screen, light)
    }

    paint_sign(pen, plot.sign, plot.number_on_sign)
  }

  paint_road(pen, camera)
  paint_shadow(pen, camera)
}
