// Tells her when a change hasn't been saved, and why.
import calls
import notices
import ./easel

// Stet shows a task's failure as a notice. One of this kind stays until it's dismissed.
task warn_of_unsaved_loops {
  restart on easel.kept

  code = "unsaved_loop"
  for notice in notices.all {
    if notice.code == code { notice.choose(:dismiss) }
  }

  var reasons = easel.kept.forked_names().map(name => {
    "Another tab has changed \"{name}\", so your changes to it here can't be saved. "
      + "Use Save to file to keep them, and then reload."
  })

  if easel.kept.has_failed_save() {
    reasons.push("Your changes couldn't be saved on this device.")
  }

  if not reasons.is_empty() {
    fail calls.CallError { kind: :uncertain, message: reasons.join(" "), code }
  }
}
