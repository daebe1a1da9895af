// The two things that the studio asks about before it does them.
import widgets/dialog
import ./easel
import ./edits
import ./gesture
import ./toolbox

pub live is_asking = start_afresh.running or remove_loop.running

// It asks first, since Undo doesn't outlast a reload.
pub action start_afresh() {
  skip if running

  gesture.finish()
  if not easel.drawing.is_blank() {
    is_sure = await dialog.confirm(
      "Wipe all {easel.drawing.cels.size} frames?",
      accept: "Wipe them",
      decline: "Keep them",
      is_destructive: true,
    )
    if not is_sure { return }
  }

  edits.wipe_frames()
  toolbox.put_down_eraser()
}

pub action remove_loop() {
  skip if running

  gesture.finish()
  (id, asked_about) = (easel.chosen, easel.drawing)
  is_sure = await dialog.confirm(
    "Remove \"{easel.drawing.name}\"?",
    accept: "Remove it",
    decline: "Keep it",
    is_destructive: true,
  )
  if not is_sure { return }

  // Her yes doesn't cover what another tab has done that this one hasn't heard of.
  easel.catch_up()
  if easel.chosen != id or easel.drawing != asked_about or not easel.shelf.can_shrink() { return }
  easel.remove_chosen()
}

pub fn withdraw() {
  start_afresh.stop()
  withdraw_removal()
}

pub fn withdraw_removal() { remove_loop.stop() }
