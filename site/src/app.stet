import icons { Icon }
import widgets/dialog
import widgets/shortcuts
import ./answers { Questions }
import ./easel
import ./handlebars { Handlebars }
import ./help { Help }
import ./keys { commands, make_move }
import ./library { Library }
import ./ride
import ./shelf { Shelf }
import ./sketch { Sketch }
import ./stage { Stage }
import ./studio { Studio, enter_studio }
import ./tickets { Tally, Tickets }
import ./unsaved_notice  // Nothing calls it, but its task starts with the page.
import ./usher { Usher }

// No control wipes a loop without her yes, unless there's nothing drawn in it.
claim before Sketch.wipe() {
  dialog.confirm returned true or Sketch.is_blank returned true
}

// A loop only leaves her shelf after her yes, or once it's found to be gone from the storage.
claim before Shelf.remove(_, id) {
  dialog.confirm returned true or Library.is_removed_elsewhere(id: id) returned true
}

// Apart from the tickets, all that's saved goes through the function that looks before it writes,
// or the one that erases a loop. That's only for a removal, or another try at one that failed.
claim never uses Storage.set except [Library.write, Library.erase, tickets.punch_ticket]
claim never uses Library.erase except [Library.remove, Library.retry]

// A file is only given out once it's found that the ball isn't standing in for her loop.
claim before Files.download(_) { Library.is_ball_standing_in returned false }

var listener = shortcuts.Listener()
var shows_help = false

fn open_help() {
  ride.brake()
  @shows_help = true
}

view Page() {
  <main
    class="dark"
    on.keydown={
      if @listener.press(event, commands()) is some(move) { make_move(move, event.repeat) }
    }
  >
    <Marquee/>
    <Stage/>
    <div class="dashboard">
      <Handlebars/>
      <Usher/>
      <Tickets/>
    </div>
    if easel.is_open { <Studio/> }
    if @shows_help { <Help on.close={@shows_help = false}/> }
    <Questions/>
  </main>
}

view Marquee() {
  <header class="marquee">
    <h1>"The Picket Fence Cinema"</h1>
    <p class="tagline">"Every wall plays at its own distance and speed."</p>
    <Tally/>
    <button class="fence-switch" on.click={ride.toggle_fences()}>
      <Icon name={icons.fence}/>
      if ride.has_fences { "Hide fences" } else { "Show fences" }
    </button>
    <button on.click={enter_studio()}><Icon name={icons.brush}/>"Draw a loop"</button>
    <button on.click={open_help()}><Icon name={icons.lightbulb}/>"How it works"</button>
  </header>
}
