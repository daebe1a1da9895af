expect [-1, 0, 80 * meter - 1, 80 * meter].map(plot_at) == [-1, 0, 0, 1]
expect from_wall(Eye { along: 100 * meter, distance: 5 * meter }, 1).along == 11 * meter

test "every wall fits its plot, with several pictures behind the fence" {
  screen = Screen(each(3..=14), each(5, 7, 10) * meter, each(4000, 14_000))
  expect screen.length() <= 71 * meter
  expect screen.last_gap() - screen.first_gap() >= 3 * columns
}

test "the first picture is bare" {
  // Ten pictures of 7.096 m fit this wall.
  screen = Screen(6, 8 * meter, 12_000)
  fenced =
    [7, 8, 70, 71].map(at => screen.is_fenced_at(Eye { along: at * meter, distance: 8 * meter }))
  expect fenced == [false, true, true, false]
}

test "from the seat, the gaps in view all show one frame" (along: u16) {
  seen =
    Screen(5, 6 * meter, 7000).frames_in_view(Eye { along: Int(along) * 1000, distance: 6 * meter })
  expect seen.size == 56 and Set.of(seen).size == 1
}
