import test_tabs { css }
import ./helpers {
  choose_loop, come_back, draw_across, draw_dot, frames_and_strokes, open_file, open_studio,
  saved_file, shelf_names, strokes_on_pad, tick,
}

with test_tabs

const refusal = "That file isn't a loop."

test "a file opens as the same loop in another browser, each time as a new one" {
  set_time_limit(180s)
  tab = open_studio()
  for button in ["New loop", "Delete", "Blue", tick] { tab.click(button) }
  draw_across(tab, 80)
  tab.type("Name", "Rocket")
  tab.type("Seen from", "5000000")
  tab.type("Ridden at", "14000")
  rocket = saved_file(tab)
  expect tab.downloads().map(file => file.name) == ["Rocket.json"]

  friend = open_studio(browser: "friend")
  for nth in [2, 3] {
    open_file(friend, rocket)
    expect friend.attribute(css("[role=tab]:nth-child({nth})"), "aria-selected") == "true"
    expect frames_and_strokes(friend) == (3, 1) and saved_file(friend) == rocket
    expect friend.attribute(css("#pad .current path"), "d") == "M20 80Q20 80 140 80L260 80"
    expect friend.texts(css(".fence-order .slider b")) == ["5.0 m", "14.0 km/h"]
    expect friend.is_checked(tick)
  }

  draw_across(friend, 120)
  friend.click(css("[role=tab]:nth-child(2)"))
  expect saved_file(friend) == rocket

  photograph: List<u8> = [0xff, 0xd8, 0xff, 0xe0, 0, 16, 'J', 'F', 'I', 'F', 0]
  nine_frames = rocket.replace(`"cels":[`, `"cels":[` + `{"strokes":[]},`.repeat(6))
  for contents in [List<u8>(), photograph, rocket.bytes[..rocket.size / 2], nine_frames.bytes] {
    choose_loop(friend, "Your loop")
    friend.click(css("[role=tab]:nth-child(2)"))
    expect not friend.is_visible(refusal)
    open_file(friend, contents)
    expect friend.is_visible(refusal) and saved_file(friend) == rocket
  }

  come_back(friend)
  expect shelf_names(friend) == ["Your loop", "Rocket", "Rocket"]
}

test "the message about a file that isn't a loop outlasts a stroke, but not the studio" {
  set_time_limit(120s)
  tab = open_studio()
  open_file(tab, "smudge")
  expect tab.is_visible(refusal)
  draw_dot(tab)
  expect tab.is_visible(refusal) and strokes_on_pad(tab) == 3
  for button in ["Close", "Draw a loop"] { tab.click(button) }
  expect not tab.is_visible(refusal)
}
