// How the frames of a loop are dealt out along a wall. Strips are numbered in the direction of
// travel. A line of sight through a gap swings backward as the rider goes forward, so the frames
// count up toward the start of the wall, and she sees them in the right order.

pub const fewest_frames = 3
pub const most_frames = 8

// A loop that plays there and back has all but its first and last frames on the wall twice.
pub const longest_run = 2 * most_frames - 2

// A picture is cut into this many columns, and each column holds one strip of every frame.
pub const columns = 56

pub type FrameCount = Int where fewest_frames <= it <= longest_run

// The one frame that a strip belongs to.
pub fn frame_of(strip: Int, frames: FrameCount) -> Int {
  claim 0 <= result < frames

  frames - 1 - strip.floor_mod(frames)
}

pub spec fn frame_after(frame: Int, frames: Int) -> Int {
  if frame == frames - 1 { 0 } else { frame + 1 }
}

// Neighboring strips hold consecutive frames, and the first frame follows the last.
pub proof fn frames_are_in_order(strip: Int, neighbor: Int, frames: FrameCount) {
  require neighbor == strip - 1
  claim frame_of(neighbor, frames) == frame_after(frame_of(strip, frames), frames)
}

// Strips that are a whole number of columns apart hold the same frame.
pub proof fn frames_repeat(strip: Int, other: Int, columns_apart: Int, frames: FrameCount) {
  require other == strip + columns_apart * frames
  claim frame_of(other, frames) == frame_of(strip, frames)
}

expect List.filled_by(9, i => frame_of(i - 1, 4)) == [0, 3, 2, 1, 0, 3, 2, 1, 0]

test "every frame gets one strip in each column of a picture" {
  frames = each(fewest_frames..=longest_run)
  owners = List.filled_by(columns * frames, strip => frame_of(strip, frames))
  for frame in 0..frames { expect owners.count(owner => owner == frame) == columns }
}
