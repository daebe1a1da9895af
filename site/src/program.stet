// What's showing on each wall: its frames, and the seat and the pace that its fence is built for.
// Walls are counted from The Gallop's, which is 0, and the count goes on round the lane.
import ./films/dancer
import ./films/dolphins
import ./films/gull
import ./films/horse
import ./films/juggler
import ./films/windmill
import ./lane { Film, Screen }
import ./picture { Picture }
import ./shelf { Shelf }
import ./sketch { Sketch }
import ./units { millimeter }

// Unlike a wall's number, this stays the same when loops are added or removed.
pub type Show = film(Film) | own(id: Int)

pub fn walls_in_lap(shelf: Shelf) -> Int { Film.all.size + shelf.loops.size }

// Which loop of her shelf this wall has. It's none for a film's wall.
fn place_on_shelf(wall: Int, shelf: Shelf) -> Int? {
  place = wall.floor_mod(walls_in_lap(shelf)) - Film.all.size
  if place < 0 { none } else { place }
}

fn film_on(wall: Int, shelf: Shelf) -> Film { Film.all[wall.floor_mod(walls_in_lap(shelf))] }

pub fn show_on(wall: Int, shelf: Shelf) -> Show {
  place = place_on_shelf(wall, shelf) else return :film(film_on(wall, shelf))
  :own(shelf.loops[place].id)
}

// The wall of the first lap that has this show. For a loop that has gone, it's the next wall.
pub fn wall_of(show: Show, shelf: Shelf) -> Int {
  match show {
    :film(film) => Int(film)
    :own(id) => (Film.all.size + shelf.place_of(id)) % walls_in_lap(shelf)
  }
}

// The walls of the first lap whose loops are new, or aren't as they were before.
pub fn changed_walls(before: Shelf, shelf: Shelf) -> List<Int> {
  var walls = List<Int>()
  for place, entry in shelf.loops {
    if before.loops.get(place) != entry { walls.push(wall_of(:own(entry.id), shelf)) }
  }

  walls
}

pub fn screen_on(wall: Int, shelf: Shelf) -> Screen {
  claim never panics

  place = place_on_shelf(wall, shelf) else return film_screen(film_on(wall, shelf))
  own_screen(shelf.loops[place].sketch)
}

pub fn frames_on(wall: Int, shelf: Shelf) -> List<Picture> {
  place = place_on_shelf(wall, shelf) else return film_frames(film_on(wall, shelf))
  own_frames(shelf.loops[place].sketch)
}

// On every lap, a loop has just one wall, which has its own frames and the fence that it asked for.
pub proof fn each_loop_has_its_wall(shelf: Shelf, place: Int, wall: Int) {
  require 0 <= place < shelf.loops.size

  spec entry = shelf.loops[place]
  spec is_its_wall = show_on(wall, shelf) == :own(entry.id)
  claim is_its_wall == (wall.floor_mod(6 + shelf.loops.size) == 6 + place)
  claim if is_its_wall {
    screen_on(wall, shelf) == own_screen(entry.sketch)
      and identical(frames_on(wall, shelf), own_frames(entry.sketch))
  }
}

// Whatever else comes or goes, a show that's still on the lane is found at its own wall.
pub proof fn shows_are_found(show: Show, shelf: Shelf) {
  claim if show is :film(_) or (show is :own(id) and shelf.has(id)) {
    show_on(wall_of(show, shelf), shelf) == show
  }
}

pub fn own_screen(own: Sketch) -> Screen {
  // Any loop that can be saved gets a fence, and it's the one that she ordered.
  claim never panics
  claim result.fence.frames == own.run().size
    and result.fence.seat == own.seat
    and result.pace == own.pace

  Screen(own.run().size, own.seat, own.pace)
}

pub fn own_frames(own: Sketch) -> List<Picture> {
  // Her wall has her drawings in order, and if it's ticked, then those between the ends in reverse.
  spec count = own.cels.size
  claim result.size == own_screen(own).fence.frames
  claim every at in 0..count { identical(result[at], own.cels[at].picture()) }
  claim if own.is_there_and_back {
    every back in 1..count - 1 {
      identical(result[count - 1 + back], own.cels[count - 1 - back].picture())
    }
  }

  own.run().map(at => own.cels[at].picture())
}

pub fn film_screen(film: Film) -> Screen {
  claim never panics

  match film {
    :horse => Screen(6, 8500 * millimeter, 11_000)
    :dancer => Screen(8, 6000 * millimeter, 6000)
    :gull => Screen(6, 9500 * millimeter, 8000)
    :juggler => Screen(5, 5400 * millimeter, 4500)
    :dolphins => Screen(7, 7700 * millimeter, 9500)
    :windmill => Screen(5, 6700 * millimeter, 5500)
  }
}

pub fn film_frames(film: Film) -> List<Picture> {
  count = film_screen(film).fence.frames
  List.filled_by(count, frame => {
    phase = F64(frame) / F64(count)
    match film {
      :horse => horse.frame(phase)
      :dancer => dancer.frame(phase)
      :gull => gull.frame(phase)
      :juggler => juggler.frame(phase)
      :dolphins => dolphins.frame(phase)
      :windmill => windmill.frame(phase)
    }
  })
}
