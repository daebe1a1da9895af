// Saving a loop to a file, and opening one.
import ./easel
import ./gesture
import ./sketch { from_file }

pub var has_refused_file = false

pub fn save_to_file() {
  gesture.finish()
  if not easel.catch_up_on_chosen() or easel.kept.is_ball_standing_in(easel.chosen) { return }
  text = easel.drawing.file_text()
  Files.download(Files.from_bytes("{easel.drawing.name}.json", "application/json", text))
}

pub action open_file(file: File) {
  queue if running

  forget_refusal()
  if from_file(await Files.read_text(file) else "") is some(sketch) {
    easel.catch_up()
    easel.add_loop(sketch)
  } else {
    @has_refused_file = true
  }
}

pub fn forget_refusal() { @has_refused_file = false }
