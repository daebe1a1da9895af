import ./units { in_meters }

fn frame_rate(fence: Fence, speed: Speed, distance: Distance) -> F64 {
  F64(fence.frames_an_hour(speed, distance)) / 3600
}

test "a fence has the sizes that were worked out by hand" {
  fence = Fence(6, 8 * meter, 12 * km_per_hour)
  expect (fence.gap, fence.picket()) == (20 * millimeter, 100 * millimeter)
  expect (fence.strip, fence.setback) == (21_120, 448 * millimeter)
}

test "every fence plays within a tenth of the film rate at its own pace" {
  for frames in 3..=14 {
    for seat in 5 * meter..=10 * meter by 100_000 {
      for pace in 4000..=14_000 by 500 {
        expect 8.1 <= frame_rate(Fence(frames, seat, pace), pace, seat) <= 9.9
      }
    }
  }
}

test "a long run's fence is rounded more finely only where it would drag or race" {
  // With the usual rounding, these would play at 10.0, 7.8 and 8.8 frames a second.
  fences = [12_000, 12_500, 14_000].map(pace => Fence(14, 5 * meter, pace))
  expect fences.map(it => (it.gap, it.setback)) == [(5000, 70_000), (5000, 70_000), (5250, 60_000)]
}

test "the frame rate is the number of changes that the rider sees" {
  fence = Fence(6, 8 * meter, 12 * km_per_hour)
  distance = each(5, 8, 10) * meter

  // At 3.6 km/h, these hundred meters take a hundred seconds.
  seen = List.filled_by(10_001, i => fence.frame_through(3, Eye { along: i * 10_000, distance }))
  var changes = 0
  for i in 1..seen.size {
    if seen[i] != seen[i - 1] { changes += 1 }
  }

  expect (F64(changes) - 100.0 * frame_rate(fence, 3600, distance)).abs() <= 1.0
}

test "far from the seat, one picture's gaps show every frame at once" {
  fence = Fence(6, 8 * meter, 12 * km_per_hour)
  eye = Eye { along: 0, distance: 5 * meter }
  expect Set.of(List.filled_by(columns, gap => fence.frame_through(gap, eye))).size == 6
}

test "a line of sight lands where a traced ray does" (along: u16, out: u8, crossing: u16) {
  fence = Fence(5, 7 * meter, 6 * km_per_hour)
  eye = Eye { along: Int(along) * millimeter, distance: 5 * meter + Int(out) * 19_000 }
  point = Int(crossing) * millimeter
  slope = in_meters(point - eye.along) / in_meters(eye.distance)
  landing = (in_meters(point) + slope * in_meters(fence.setback)) / in_meters(fence.strip)
  expect -0.000001 <= landing - F64(fence.strip_behind(point, eye)) <= 1.000001
}
