// One of the rider's own loops, as it's drawn and saved.
import json { Json }
import unicode
import ./fence { Pace, Seat }
import ./picture { Paint, Picture, Point, curve }
import ./strips { fewest_frames, most_frames }
import ./units { km_per_hour, meter }

// A column of the picture is 5 wide, so a thinner line could hide behind a picket.
pub table Brush | label: Str | width: F64 {
  thin          | "Thin"     | 6
  medium        | "Medium"   | 14
  thick         | "Thick"    | 36
}

Brush is Json

// Strokes are kept in whole units of the picture, which keeps a saved loop small.
pub data Spot { x: i16, y: i16 }
pub data Stroke { paint: Paint, brush: Brush, spots: List<Spot> }
pub data Cel { strokes: List<Stroke> = [] }

Spot is Json
Stroke is Json
Cel is Json

const longest_name = 24

pub type Name = Text where 1 <= it.char_count() <= longest_name and it == unicode.trim(it)

// This is none if she has typed nothing but spaces.
pub fn name_from(typed: Str) -> Name? {
  var name = ""
  for letter in unicode.trim(typed).chars {
    if name.char_count() < longest_name { name.push_char(letter) }
  }

  Name.of(unicode.trim(name))
}

// A loop that was saved before there was a shelf has no name of its own.
pub type Sketch {
  pub name: Name = "Your loop",
  pub readonly cels: List<Cel>,
  pub seat: Seat,
  pub pace: Pace,
  pub is_there_and_back: Bool = false,
}
  // However it's edited, a loop has a number of frames that a fence can be built for.
  claim fewest_frames <= @cels.size <= most_frames

pub Sketch is Json { is_saved = true }

// Unlike a loop that an older page saved, one in a file must have a name.
data LoopFile {
  name: Name,
  cels: List<Cel>,
  seat: Seat,
  pace: Pace,
  is_there_and_back: Bool = false,
}

LoopFile is Json { is_saved = true }

pub fn Sketch.file_text(self) -> Text {
  // A loop's file opens as exactly that loop.
  claim from_file(result) == self

  json.encode(LoopFile {
    name: @name,
    cels: @cels,
    seat: @seat,
    pace: @pace,
    is_there_and_back: @is_there_and_back,
  })
}

// This is none for anything but a loop.
pub fn from_file(text: Str) -> Sketch? {
  file = json.decode_strict<LoopFile>(text) catch _ { return none }
  LoopFile { name, cels, seat, pace, is_there_and_back } = take file
  if not (fewest_frames <= cels.size <= most_frames) { return none }
  Sketch { name, cels, seat, pace, is_there_and_back }
}

// Until she draws something, her wall has a bouncing ball.
pub fn Sketch.new() -> Sketch {
  cels = [ball(40, 0), ball(56, 0), ball(102, 0), ball(162, 12), ball(102, 0), ball(56, 0)]
  Sketch { cels, seat: 7 * meter, pace: 7 * km_per_hour }
}

pub fn Sketch.blank(name: Name) -> Sketch { Sketch { ..Sketch(), name, cels: blank_cels() } }

fn blank_cels() -> List<Cel> { List.filled(4, Cel {}) }

fn ball(y: i16, squash: i16) -> Cel {
  floor = Stroke {
    paint: :ink,
    brush: :medium,
    spots: [Spot { x: 70, y: 186 }, Spot { x: 210, y: 186 }],
  }

  spots: List<Spot> = [Spot { x: 140 - squash, y }, Spot { x: 140 + squash, y }]
  Cel { strokes: [floor, Stroke { paint: :red, brush: :thick, spots }] }
}

pub fn Sketch.is_blank(self) -> Bool { @cels.all(cel => cel.strokes.is_empty()) }

// Which of her frames the wall plays, in order, before it starts over.
pub fn Sketch.run(self) -> List<Int> {
  // It begins with all that she drew, in her order, and unless it's ticked that's the whole run.
  claim result.size == if @is_there_and_back { 2 * @cels.size - 2 } else { @cels.size }
  claim every at in 0..@cels.size { result[at] == at }
  claim every at in result { 0 <= at < @cels.size }

  // Ticked, it never jerks or lingers. Each frame is next to the one before, even as it starts
  // over.
  claim if @is_there_and_back {
    result[result.size - 1] == 1
      and every step in 1..result.size { (result[step] - result[step - 1]).abs() == 1 }
  }

  count = @cels.size
  length = if @is_there_and_back { 2 * count - 2 } else { count }
  List.filled_by(length, step => if step < count { step } else { length - step })
}

// A change to anything but a loop's frames.
pub type Setting = name(Name) | seat(Seat) | pace(Pace) | there_and_back(Bool)

pub fn Sketch.set(edit self, setting: Setting) {
  match setting {
    :name(name) => @name = name
    :seat(seat) => @seat = seat
    :pace(pace) => @pace = pace
    :there_and_back(is_ticked) => @is_there_and_back = is_ticked
  }
}

pub fn Sketch.with_frames_of(self, take other: Sketch) -> Sketch {
  Sketch { ..self, cels: other.cels }
}

pub fn Sketch.can_grow(self) -> Bool { @cels.size < most_frames }

pub fn Sketch.can_shrink(self) -> Bool { @cels.size > fewest_frames }

pub fn Sketch.wipe(edit self) { @cels = blank_cels() }

pub fn Sketch.redraw(edit self, at: Int, cel: Cel) {
  // Here and below, an edit changes the frame that she chose, and leaves the rest in their order.
  claim @cels == (old @cels)[..at] + [cel] + (old @cels)[at + 1..]

  @cels[at] = cel
}

pub fn Sketch.insert(edit self, at: Int, cel: Cel) {
  spec before = old @cels
  claim if before.size < most_frames {
    @cels == before[..at] + [cel] + before[at..]
  } else {
    @cels == before
  }

  if @can_grow() { @cels.insert(at, cel) }
}

pub fn Sketch.remove(edit self, at: Int) {
  spec before = old @cels
  claim if before.size > fewest_frames { @cels == without(before, at) } else { @cels == before }

  if @can_shrink() { _ = @cels.remove(at) }
}

pub fn Sketch.move(edit self, from: Int, to: Int) {
  // Putting the frames in another order never loses a drawing.
  claim is_permutation(@cels, old @cels)
  claim @cels[to] == (old @cels)[from] and without(@cels, to) == without(old @cels, from)

  cel = @cels.remove(from)
  @cels.insert(to, cel)
}

spec fn without(cels: [Cel], at: Int) -> [Cel] { cels[..at] + cels[at + 1..] }

pub fn Cel.picture(self) -> Picture {
  @strokes.map(stroke => curve(stroke.paint, stroke.brush.width, stroke.spots.map(point_of)))
}

fn point_of(spot: Spot) -> Point { (F64(spot.x), F64(spot.y)) }

const eraser_radius = 4.0

// Removes each stroke that the eraser touches on its way between two spots.
pub fn Cel.erase(edit self, from: Spot, to: Spot) {
  steps = length_between(point_of(from), point_of(to)).to_int_clamped() + 1
  sweep =
    List.filled_by(steps + 1, i => part_way(point_of(from), point_of(to), F64(i) / F64(steps)))
  @strokes.retain(stroke => not stroke.is_near(sweep))
}

fn Stroke.is_near(self, sweep: [Point]) -> Bool {
  course = @course()
  for i in 1..course.size {
    for point in sweep {
      nearest = nearest_on_line(course[i - 1], course[i], point)
      if length_between(nearest, point) <= @brush.width / 2 + eraser_radius { return true }
    }
  }

  false
}

// A stroke is painted with its corners rounded, from the middle of one side to the middle of the
// next. This follows it in straight pieces, to within a quarter of a unit.
fn Stroke.course(self) -> List<Point> {
  corners = @spots.map(point_of)
  var course = List<Point>()
  for i, corner in corners {
    from = part_way(corners[max(i - 1, 0)], corner, 0.5)
    to = part_way(corner, corners[min(i + 1, corners.size - 1)], 0.5)
    pieces = (2 * length_between(corner, part_way(from, to, 0.5))).sqrt().to_int_clamped() + 1
    for piece in 0..pieces {
      share = F64(piece) / F64(pieces)
      course.push(part_way(part_way(from, corner, share), part_way(corner, to, share), share))
    }
  }

  if corners.last() is some(end) { course.push(end) }
  course
}

fn nearest_on_line(from: Point, to: Point, point: Point) -> Point {
  if from == to { return from }
  (across, down) = (to.0 - from.0, to.1 - from.1)
  share =
    ((point.0 - from.0) * across + (point.1 - from.1) * down) / (across * across + down * down)
  part_way(from, to, share.clamp(0, 1))
}

fn part_way(from: Point, to: Point, share: F64) -> Point {
  (from.0 + (to.0 - from.0) * share, from.1 + (to.1 - from.1) * share)
}

fn length_between(a: Point, b: Point) -> F64 { (a.0 - b.0).hypot(a.1 - b.1) }
