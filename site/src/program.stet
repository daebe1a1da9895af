// What's showing: each film's frames, and the seat and the pace that its fence is built for.
import ./films/dancer
import ./films/dolphins
import ./films/gull
import ./films/horse
import ./films/juggler
import ./films/windmill
import ./lane { Film, Screen }
import ./picture { Picture }
import ./sketch { Sketch }
import ./units { millimeter }

pub fn screen_of(film: Film, own: Sketch) -> Screen {
  // Any loop that can be saved gets a fence, and it's the one that she ordered.
  claim never panics
  claim if film == :own {
    result.fence.frames == own.cels.size
      and result.fence.seat == own.seat
      and result.pace == own.pace
  }

  match film {
    :horse => Screen(6, 8500 * millimeter, 11_000)
    :dancer => Screen(8, 6000 * millimeter, 6000)
    :gull => Screen(6, 9500 * millimeter, 8000)
    :juggler => Screen(5, 5400 * millimeter, 4500)
    :dolphins => Screen(7, 7700 * millimeter, 9500)
    :windmill => Screen(5, 6700 * millimeter, 5500)
    :own => Screen(own.cels.size, own.seat, own.pace)
  }
}

pub fn frames_of(film: Film, own: Sketch) -> List<Picture> {
  count = screen_of(film, own).fence.frames
  List.filled_by(count, frame => {
    phase = F64(frame) / F64(count)
    match film {
      :horse => horse.frame(phase)
      :dancer => dancer.frame(phase)
      :gull => gull.frame(phase)
      :juggler => juggler.frame(phase)
      :dolphins => dolphins.frame(phase)
      :windmill => windmill.frame(phase)
      :own => own.cels[frame].picture()
    }
  })
}
