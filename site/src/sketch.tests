import ./tracing { depth_in }

fn ball_heights(sketch: Sketch) -> List<i16> { sketch.cels.map(cel => cel.strokes[1].spots[0].y) }

test "frames are added, moved and removed where she says, within the limits" {
  var sketch = Sketch()
  for y in [1, 2, 3] { sketch.insert(1, ball(i16(y), 0)) }
  expect ball_heights(sketch) == [40, 2, 1, 56, 102, 162, 102, 56]
  sketch.move(0, 2)
  expect ball_heights(sketch) == [2, 1, 40, 56, 102, 162, 102, 56]
  for _ in 0..8 { sketch.remove(1) }
  expect ball_heights(sketch) == [2, 102, 56]
}

test "there and back doubles neither end, whatever the number of frames" {
  (count, wanted) = each((3, "1232"), (4, "123432"), (5, "12345432"), (8, "12345678765432"))
  var sketch = Sketch.blank("Wave")
  sketch.remove(0)
  while sketch.cels.size < count { sketch.insert(0, Cel {}) }
  expect sketch.run().map(at => "{at + 1}").join("") == wanted[..count]
  sketch.is_there_and_back = true
  expect sketch.run().map(at => "{at + 1}").join("") == wanted
}

test "a loop or a file from before there was a tick is unticked" {
  text = `{"name":"Rocket","cels":[{},{},{}],"seat":7000000,"pace":7000}`
  expect json.try_decode<Sketch>(text)?.is_there_and_back == false
  expect from_file(text)?.is_there_and_back == false
}

test "the eraser takes a stroke that it crosses, however fast, and leaves the rest" {
  var cel = ball(40, 0)
  cel.erase(Spot { x: 100, y: 100 }, Spot { x: 100, y: 174 })
  expect cel == ball(40, 0)
  cel.erase(Spot { x: 100, y: 100 }, Spot { x: 100, y: 260 })
  expect cel.strokes.map(stroke => stroke.paint) == [Paint.red]
}

test "a saved loop is read back, unless no fence could be built for it" {
  saved = json.encode(Sketch())
  expect json.try_decode<Sketch>(saved) == Sketch()
  expect json.try_decode<Sketch>(saved.replace(`"seat":7000000`, `"seat":1000`)) is none
  expect json.try_decode<Sketch>(saved.replace(`"pace":7000`, `"pace":0`)) is none
  expect json.try_decode<Sketch>(`{"cels":[],"seat":7000000,"pace":7000}`) is none
}

test "the eraser finds a quick stroke where it's drawn, and not at the corner that it rounds" {
  spots: List<Spot> = [Spot { x: 100, y: 100 }, Spot { x: 140, y: 20 }, Spot { x: 180, y: 100 }]
  var cel = Cel { strokes: [Stroke { paint: :ink, brush: :thin, spots }] }

  // The arch is drawn no higher than 37.
  cel.erase(Spot { x: 20, y: 20 }, Spot { x: 260, y: 20 })
  expect cel.strokes.size == 1
  cel.erase(Spot { x: 140, y: 40 }, Spot { x: 140, y: 40 })
  expect cel.strokes.is_empty()
}

test "the eraser takes any stroke whose paint it touches, and no other" (
  first: (u8, u8),
  rest: List<(u8, u8)>,
  brush: Brush,
) {
  spots = ([first] + rest[..min(rest.size, 5)]).map(((x, y)) => Spot { x, y })
  drawn = Cel { strokes: [Stroke { paint: :ink, brush, spots }] }
  mark = drawn.picture()[0]
  for x in 0..256 by 15 {
    for y in 0..256 by 15 {
      spot = Spot { x: i16(x), y: i16(y) }
      overlap = depth_in(mark, (F64(x), F64(y))) + eraser_radius

      // Both the eraser and the model follow a curve in short lines, so a graze can go either way.
      if overlap.abs() < 1.5 { continue }
      var cel = copy drawn
      cel.erase(spot, spot)
      expect cel.strokes.is_empty() == (overlap > 0)
    }
  }
}

expect json.try_decode<Sketch>(`{"cels":[{},{},{}],"seat":7000000,"pace":7000}`)?.name
  == "Your loop"

test "a name is trimmed, and cut to 24 characters" {
  expect name_from("  Rocket ") == "Rocket" and name_from("\u{3000}a  b\u{a0}") == "a  b"
  expect name_from("") is none and name_from(" \u{a0}\t") is none
  expect name_from("  " + "🚀".repeat(25)) == "🚀".repeat(24)
  expect name_from("a".repeat(23) + " b") == "a".repeat(23)
}

test "anything but spaces gives a name" (typed: Text) {
  expect (name_from(typed) is none) == unicode.trim(typed).is_empty()
}

test "any loop comes back from its file, and no part of that file is a loop" (
  name: Name,
  cels: List<Cel>,
  millimeters: u16,
  pace: Pace,
  is_there_and_back: Bool,
) {
  var sketch = Sketch.blank(name)
  for cel in cels { sketch.insert(0, cel) }
  sketch.seat = (5000 + Int(millimeters) % 5001) * 1000
  sketch.pace = pace
  sketch.is_there_and_back = is_there_and_back
  text = sketch.file_text()
  expect from_file(text) == sketch
  for size in [0, text.size / 2, text.size - 1] { expect from_file(text.first_bytes(size)) is none }
}

test "a file is refused if its name, its frame count, its seat or its pace is out of range" {
  text = Sketch.blank("Rocket").file_text()
  frame = `{"strokes":[]},`
  (part, last_good, first_bad) = each(
    ("Rocket", "é".repeat(24), "é".repeat(25)),
    ("Rocket", "R", ""),
    ("Rocket", "R R", " "),
    (`"name":"Rocket",`, `"name" : "Rocket" ,`, ""),
    (`"name":"Rocket",`, `"name":"Rocket",`, `"name":"Rocket","price":3,`),
    (`"cels":[`, `"cels":[` + frame.repeat(4), `"cels":[` + frame.repeat(5)),
    ("[{frame}{frame}", "[{frame}", "["),
    (":7000000", ":5000000", ":4999000"),
    (":7000000", ":10000000", ":10001000"),
    (`"pace":7000`, `"pace":4000`, `"pace":3999`),
    (`"pace":7000`, `"pace":14000`, `"pace":14001`),
  )
  expect from_file(text.replace(part, last_good)) is not none
  expect from_file(text.replace(part, first_bad)) is none
}
