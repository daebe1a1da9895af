// Paints all that the rider sees, from the back to the front.
import browser
import ../lane { Screen, from_wall, garden_length, plot_at, wall_start }
import ../units { in_meters }
import ./backdrop { paint_backdrop }
import ./road { paint_road }
import ./shadow { paint_shadow }
import ./sign { paint_sign }
import ./camera { Camera }
import ./glare { paint_glare }
import ./light { gather_light, paint_light }
import ./screen { paint_fence, paint_wall }

// There's one of these for each wall of a lap, in order.
pub data Venue { screen: Screen, mural: HTMLCanvasElement }

// Canvases to work in, which are kept only because making one is slow.
pub data Scratch { light: CanvasRenderingContext2D, glare: CanvasRenderingContext2D }

// `her_wall` says which of the venues is on the camera's plot.
pub fn paint_scene(
  pen: CanvasRenderingContext2D,
  scratch: Scratch,
  camera: Camera,
  venues: [Venue],
  her_wall: Int,
  has_fences: Bool,
) {
  // It can't read a clock or draw a random number, so only the camera can make anything move.
  claim never uses Clock
  claim never uses Random
  claim never uses Window

  // A wall is never painted over anything nearer. Fences and signs stand in front of every wall.
  claim before paint_wall(_, _, screen, _) {
    not paint_fence called
      and not paint_sign called
      and every paint_wall(_, _, earlier, _) returned _ {
        earlier.fence.setback >= screen.fence.setback
      }
  }

  paint_backdrop(pen, camera)
  here = plot_at(camera.eye.along)
  plots = [-1, 0, 1].map(step => (here + step, (her_wall + step).floor_mod(venues.size)))
  far_to_near = plots.sorted_by(((_, in_lap)) => -venues[in_lap].screen.fence.setback)
  for (plot, in_lap) in far_to_near {
    venue = venues[in_lap]
    wall = camera.flat(in_meters(venue.screen.fence.setback), origin: wall_start(plot))
    paint_wall(pen, wall, venue.screen, venue.mural)
  }

  // A line of sight from a gap to its own wall stays in that plot, so no other wall hides its
  // light.
  for (plot, in_lap) in far_to_near {
    venue = venues[in_lap]
    wall = camera.flat(in_meters(venue.screen.fence.setback), origin: wall_start(plot))
    fence = camera.flat(0, origin: wall_start(plot))
    eye = from_wall(camera.eye, plot)
    if has_fences
        and gather_light(scratch.light, fence, wall, venue.screen, venue.mural, eye)
          is some(light) {
      paint_light(pen, wall, venue.screen, light)
      paint_fence(pen, fence, venue.screen)
      paint_glare(pen, scratch.glare, fence, wall, venue.screen, light)
    }

    paint_sign(pen, camera.flat(0, origin: wall_start(plot) - garden_length / 3), in_lap + 1)
  }

  paint_road(pen, camera)
  paint_shadow(pen, camera)
}
