// What stands where. The lane is a ring of equal plots, each with one wall and its fence.
import ./fence { Fence, Pace, Seat }
import ./strips { FrameCount, columns, frame_of }
import ./units { Eye, meter }

pub const plot_length = 80 * meter

// Each plot begins with a garden, where the film's sign stands.
pub const garden_length = 9 * meter

// The films, in the order that the rider meets them. Her own loops come after the last.
pub table Film | title: Str {
  horse        | "The Gallop"
  dancer       | "Pirouette"
  gull         | "The Gull"
  juggler      | "The Juggler"
  dolphins     | "Dolphins"
  windmill     | "The Old Mill"
}

pub fn plot_at(along: Int) -> Int { along.floor_div(plot_length) }

pub fn wall_start(plot: Int) -> Int { plot * plot_length + garden_length }

// The same eye, measured from the start of this plot's wall.
pub fn from_wall(eye: Eye, plot: Int) -> Eye { Eye { ..eye, along: eye.along - wall_start(plot) } }

// A wall with its fence. The wall repeats its picture as often as the plot has room for.
pub type Screen { pub readonly fence: Fence, pub readonly pace: Pace }
  claim @fence.is_built_for(@pace)
  // The wall stays in its plot, and has at least four pictures behind its fence.
  claim garden_length + @length() <= plot_length and @pictures() >= 5

pub fn Screen.new(frames: FrameCount, seat: Seat, pace: Pace) -> Screen {
  claim never panics
  claim result.fence.frames == frames and result.fence.seat == seat and result.pace == pace

  Screen { fence: Fence(frames, seat, pace), pace }
}

pub fn Screen.pictures(self) -> Int { (plot_length - garden_length) / @fence.picture_width() }

pub fn Screen.length(self) -> Int { @pictures() * @fence.picture_width() }

// The fence starts after the first picture, so that the rider sees the bare stripes.
pub fn Screen.first_gap(self) -> Int { @fence.picture_width() / @fence.pitch() }

// It runs on past the wall's end, which would otherwise show to a rider who has gone by.
pub fn Screen.last_gap(self) -> Int { (@length() + meter) / @fence.pitch() }

// Here and below, the eye is measured from the start of the wall.
pub fn Screen.is_fenced_at(self, eye: Eye) -> Bool {
  // Every fence has forty meters to watch from, and wherever this is true, there are pickets.
  claim if 15 * meter <= eye.along <= 55 * meter { result }
  claim if result {
    @first_gap() * @fence.pitch() <= eye.along <= @last_gap() * @fence.pitch()
  }

  @fence.picture_width() <= eye.along <= @length()
}

// Which strip of the wall's picture a gap shows. It's none if the gap looks past the wall's ends.
pub fn Screen.strip_in_sight(self, gap_number: Int, eye: Eye) -> Int? {
  // The canvas paints this strip, so it shows the frame that the gauge and the proofs speak of.
  claim if result is some(seen) {
    0 <= seen < columns * @fence.frames
      and frame_of(seen, @fence.frames) == @fence.frame_through(gap_number, eye)
  }

  claim (result is not none)
    == (0 <= @fence.strip_through(gap_number, eye) * @fence.strip < @length())

  (strip, in_picture) = (@fence.strip_through(gap_number, eye), columns * @fence.frames)
  if 0 <= strip < @pictures() * in_picture { strip % in_picture } else { none }
}

// The frames that show through a picture's worth of the gaps that are nearest to the rider.
pub fn Screen.frames_in_view(self, eye: Eye) -> List<Int> {
  centered = eye.along.floor_div(@fence.pitch()) - columns / 2
  first = centered.clamp(@first_gap(), @last_gap() - columns)
  List.filled_by(columns, i => @fence.frame_through(first + i, eye))
}
