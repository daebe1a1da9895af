// Dolphins that follow each other round a wheel, the lower half of which is under water.
import ../picture { Picture, blob, dot, line, placed, polygon, swing }
import ./sea { sea }

const pod_size = 3

pub fn frame(phase: F64) -> Picture {
  var marks: Picture = []
  for i in 0..pod_size {
    turn = (F64(i) + phase) * 360 / F64(pod_size)
    marks += placed(dolphin(), swing((140, 166), 180 - turn, 104), degrees: turn)
  }

  marks + [sea(phase, 158)]
}

fn dolphin() -> Picture {
  [
    blob(:ink, [(-62, 22), (-34, -14), (12, -24), (52, -10), (58, 18), (16, 14), (-26, 12)]),
    line(:ink, 9, [(48, 8), (66, 19)]),
    polygon(:ink, [(-12, -16), (-20, -40), (14, -18)]),
    polygon(:ink, [(24, 10), (2, 32), (6, 10)]),
    polygon(:ink, [(-46, 6), (-78, 10), (-62, 22), (-58, 40), (-44, 16)]),
    dot(:white, 6, (40, 0)),
  ]
}
