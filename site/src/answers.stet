// Shows a question, and keeps an answer to it from reaching the studio that lies under it.
import browser
import widgets/dialog
import ./easel
import ./questions

// Left to the browser, Escape would close the studio too, unless a real click had opened each.
task withdraw_on_escape {
  run while questions.is_asking

  document.on_keydown(
    event => if event.key == "Escape" {
      event.prevent_default()
      questions.withdraw()
    },
    capture: true,
  )
}

// A double click takes up to half a second from press to press, and an answer is given on release.
const double_click_time = 450ms

// A second tap may land this many pixels outside the button.
const slip = 16.0

// Where the button was, for as long as a second press could follow.
var answered_at: DOMRect? = none
var is_ignoring_press = false

action note_answer(button: DOMRect) {
  restart if running

  @answered_at = button
  await sleep(double_click_time)
  @answered_at = none
}

fn answer_under(event: Event) -> Element? {
  (try event.target?.as<Element>()).closest("#questions button")
}

fn is_second_press(event: MouseEvent) -> Bool {
  box = @answered_at else return false
  box.left - slip <= event.client_x <= box.right + slip
    and box.top - slip <= event.client_y <= box.bottom + slip
    and answer_under(event) is none
}

fn ignore(event: Event) {
  event.prevent_default()
  event.stop_propagation()
}

fn hear_press(event: MouseEvent) {
  @is_ignoring_press = is_second_press(event)
  if @is_ignoring_press { ignore(event) } else { @answered_at = none }
}

fn hear_click(event: MouseEvent) {
  // A click that's made with a key has no count.
  if event.detail == 0 { return }
  if @is_ignoring_press {
    ignore(event)
  } else if answer_under(event) is some(button) {
    note_answer(button.get_bounding_client_rect())
  }
}

// A question goes at the first click on an answer. So the second click of a double click or tap
// would fall on whatever lay under that button.
task ignore_second_presses {
  run while easel.is_open

  document.on_pointerdown(event => hear_press(event), capture: true)
  document.on_click(event => hear_click(event), capture: true)

  // A slider follows a finger unless the touch itself is refused.
  document.on_touchstart(
    event => if @is_ignoring_press { ignore(event) },
    capture: true,
    passive: false,
  )
}

pub view Questions() {
  <div id="questions"><dialog.ConfirmDialog/></div>
}
