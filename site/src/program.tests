import ./picture { Paint, Point }

expect [-1, 0, 1, 6, 7].map(wall => show_on(wall, Shelf()))
  == [Show.own(0), :film(:horse), :film(:dancer), :own(0), :film(:horse)]

test "her walls follow The Old Mill, and one that has gone gives way to the next" {
  var shelf = Shelf()
  for id in [20, 40] { shelf.put(id, Sketch()) }
  expect [14, 15, 16, 17, 18].map(wall => show_on(wall, shelf))
    == [Show.film(:windmill), :own(0), :own(20), :own(40), :film(:horse)]
  expect [0, 10, 20, 30, 40, 50].map(id => wall_of(:own(id), shelf)) == [6, 7, 7, 8, 8, 0]
}

test "a loop's wall changes when it's edited or added, or when one before it goes" {
  var before = Shelf()
  for id in [20, 40] { before.put(id, Sketch()) }
  var shelf = copy before
  expect changed_walls(before, shelf) == []
  for id in [20, 60] { shelf.put(id, Sketch.blank("Rocket")) }
  expect changed_walls(before, shelf) == [7, 9]
  shelf.remove(20)
  expect changed_walls(before, shelf) == [7, 8]
}

test "each film has a distance and a speed of its own" {
  expect Set.of(Film.all.map(film => film_screen(film).fence.seat)).size == 6
  expect Set.of(Film.all.map(film => film_screen(film).pace)).size == 6
}

test "no film has the same frame twice" {
  for film in Film.all {
    frames = film_frames(film)
    expect frames.all(frame => frames.count(other => other == frame) == 1)
  }
}

// The rest check that each film's drawings run forward, from its last frame to its first too.
data Move { from: Point, to: Point }

// Each frame, with the one that follows it.
fn cuts(film: Film) -> List<(Picture, Picture)> {
  frames = film_frames(film)
  List.filled_by(frames.size, i => (frames[i], frames[(i + 1) % frames.size]))
}

// The far ends of a frame's dots and lines of this paint and width.
fn tips(frame: Picture, paint: Paint, width: F64) -> List<Point> {
  frame
    .filter(mark => mark.paint == paint and mark.form == :line(width))
    .filter_map(mark => mark.points.last())
}

// Among things that look alike, an eye takes each to have moved to the nearest in the next frame.
fn moves(film: Film, paint: Paint, width: F64) -> List<Move> {
  cuts(film).flat_map(((frame, next)) => tips(frame, paint, width).map(from => {
    nearest = tips(next, paint, width).min_by(to => (to.0 - from.0).hypot(to.1 - from.1))
    Move { from, to: nearest else panic("it's missing from the next frame") }
  }))
}

fn Move.is_rightward(self) -> Bool { @to.0 > @from.0 }

fn Move.is_leftward(self) -> Bool { @to.0 < @from.0 }

fn Move.is_clockwise(self, center: Point) -> Bool {
  (@from.0 - center.0) * (@to.1 - center.1) > (@from.1 - center.1) * (@to.0 - center.0)
}

test "the horse faces right, and so its lowest hoof and the turf go left" {
  for (frame, next) in cuts(:horse) {
    (before, after) = (tips(frame, :ink, 9), tips(next, :ink, 9))
    hooves = List.filled_by(4, i => Move { from: before[i], to: after[i] })
    expect hooves.max_by(hoof => hoof.from.1 + hoof.to.1)?.is_leftward() == true
  }

  tufts = moves(:horse, :green, 22).filter(tuft => 0 < tuft.from.0 <= 280)
  expect tufts.size == 24 and tufts.all(tuft => tuft.is_leftward())
}

test "the dancer's raised foot goes round clockwise, as seen from above" {
  raised = moves(:dancer, :ink, 10).filter(foot => foot.from.1 < 150)
  expect raised.size == 8 and raised.all(foot => foot.is_clockwise((140, 84)))
}

test "the gull's wing tip follows its wrist, and doesn't lead it" {
  var following = 0.0, leading = 0.0
  for (frame, next) in cuts(:gull) {
    (wrist, tip) = wing_heights(frame)
    (next_wrist, next_tip) = wing_heights(next)
    following += wrist * next_tip
    leading += tip * next_wrist
  }

  expect following > leading
}

fn wing_heights(frame: Picture) -> (F64, F64) {
  wing = frame.first_where(mark => mark.paint == :ink) else panic("the gull has no wing")
  (wing.points[2].1, wing.points[3].1)
}

test "the waves roll to the left" {
  for (frame, next) in cuts(each(Film.gull, Film.dolphins)) {
    // A wave is 70 long.
    expect 0 < (crest(frame) - crest(next)).floor_mod(70.0) < 35
  }
}

fn crest(frame: Picture) -> F64 {
  sea = frame.first_where(mark => mark.paint == :blue) else panic("there's no sea")
  (sea.points.min_by(point => point.1) else panic("the sea is empty")).0
}

test "the juggler's balls fly over his head from left to right" {
  aloft = moves(:juggler, :red, 24).filter(ball => ball.from.1 < 130)
  expect aloft.size == 19 and aloft.all(ball => ball.is_rightward())
}

test "the dolphins leap nose first, which is clockwise" {
  noses = moves(:dolphins, :ink, 9)
  expect noses.size == 21 and noses.all(nose => nose.is_clockwise((140, 166)))
}

test "the mill's sails turn clockwise" {
  sails = moves(:windmill, :ink, 7)
  expect sails.size == 20 and sails.all(sail => sail.is_clockwise((140, 92)))
}

test "her own frames are shown in the order that she put them in" {
  var own = Sketch()
  own.move(3, 1)
  expect own_frames(own).map(frame => frame[1].points[0].1) == [40, 162, 56, 102, 102, 56]
}

test "a loop that plays there and back has the wall that she'd get by drawing the whole run" {
  var ticked = Sketch()
  for _ in 0..each(1..=3) { ticked.remove(0) }
  var by_hand = copy ticked
  for cel in ticked.cels[1..ticked.cels.size - 1] { by_hand.insert(ticked.cels.size, cel) }
  ticked.is_there_and_back = true
  expect own_frames(ticked) == own_frames(by_hand) and own_screen(ticked) == own_screen(by_hand)
}
