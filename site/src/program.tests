fn billed() -> List<Film> { Film.all.filter(film => film != :own) }

test "each film has a distance and a speed of its own" {
  expect Set.of(billed().map(film => screen_of(film, Sketch()).fence.seat)).size == 6
  expect Set.of(billed().map(film => screen_of(film, Sketch()).pace)).size == 6
}

test "no film has the same frame twice" {
  for film in billed() {
    frames = frames_of(film, Sketch())
    expect frames.all(frame => frames.count(other => other == frame) == 1)
  }
}
