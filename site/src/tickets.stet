// A ticket for each film, which is a mystery until the rider has watched that film play.
import json { Json }
import storage
import ./easel
import ./lane { Film }
import ./picture { tint_of }
import ./program { frames_of, screen_of }
import ./ride
import ./still { Still }
import ./units { meters_text, speed_text }

const time_to_watch = 1500ms

data Stubs { seen: List<Film> = [] }
Stubs is Json

// Only :unsent outlasts a crash. Tickets that an older page left in :local are still read.
live from_older_page = storage.slot("tickets", Stubs {})
live stubs = storage.slot("tickets", @from_older_page.value, area: :unsent)

// Her own loop is never a mystery.
live seen = @stubs.value.seen + [Film.own]
live unseen = Film.all.count(film => not @seen.has(film))

task punch_ticket {
  run while ride.viewing == :playing and not @seen.has(ride.film)
  restart on ride.film

  film = ride.film
  await ride.let_pass(time_to_watch)
  @stubs.change(it => if not it.seen.has(film) { it.seen.push(film) })
}

fn use_ticket(film: Film) {
  ride.go_to(film)
  if @seen.has(film) { ride.take_seat() }
}

pub view Tally() {
  <p class="tally">
    if @unseen == 0 {
      "You've seen them all"
    } else {
      "{@unseen.with_noun("film", "films")} to find"
    }
  </p>
}

pub view Tickets() {
  <nav class="tickets" aria-label="Screens">
    for film in Film.all { <Ticket film={film} is_seen={@seen.has(film)}/> }
  </nav>
}

view Ticket(film: Film, is_seen: Bool) {
  live screen = screen_of(film, easel.drawing)

  <button
    class="ticket"
    class.seen={is_seen}
    aria-current={film == ride.film}
    on.click={use_ticket(film)}
  >
    if is_seen {
      <Still marks={frames_of(film, easel.drawing)[0]} tint={tint_of(0, @screen.fence.frames)}/>
      <span>
        <b>{film.title}</b>
        <small>"{meters_text(@screen.fence.seat)} · {speed_text(@screen.pace)}"</small>
      </span>
    } else {
      <span class="still mystery" aria-hidden="true">"?"</span>
      <span><b>"Screen {film.number()}"</b><small>"Not seen yet"</small></span>
    }
  </button>
}
