// A windmill, whose four sails make a quarter turn in each loop.
import ../picture { Picture, Point, blob, dot, line, placed, polygon }

const hub: Point = (140, 92)

pub fn frame(phase: F64) -> Picture {
  var marks = tower()
  sail = [line(:ink, 7, [(0, 0), (86, 0)]), polygon(:ink, [(22, 0), (88, 0), (88, 26), (22, 17)])]
  for i in 0..4 { marks += placed(sail, hub, degrees: (F64(i) + phase) * 90) }
  marks + [dot(:white, 14, hub)]
}

fn tower() -> Picture {
  [
    blob(:green, [(-120, 230), (140, 150), (400, 230)]),
    polygon(:red, [(122, 92), (158, 92), (174, 186), (106, 186)]),
    dot(:red, 38, hub),
    line(:white, 15, [(140, 166), (140, 177)]),
  ]
}
