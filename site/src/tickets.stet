// A ticket for each film, which is a mystery until the rider has watched that film play,
// and one for each of her loops.
import json { Json }
import storage
import ./easel
import ./lane { Film, Screen }
import ./picture { Mark, tint_of }
import ./program { Show, film_frames, film_screen, own_screen }
import ./ride
import ./still { Still }
import ./units { meters_text, speed_text }

const time_to_watch = 1500ms

// Each film has a stub of the same name. Only an older page saved one for her own loop.
type Stub = horse | dancer | gull | juggler | dolphins | windmill | own
Stub is Json

expect Film.all.all(film => Stub.from_name(film.name) is not none)

data Stubs { seen: List<Stub> = [] }
Stubs is Json

// Only :unsent outlasts a crash. Tickets that an older page left in :local are still read.
live from_older_page = storage.slot("tickets", Stubs {})
live stubs = storage.slot("tickets", @from_older_page.value, area: :unsent)

live seen = @stubs.value.seen.filter_map(stub => Film.from_name(stub.name))
live unseen = Film.all.count(film => not @seen.has(film))

// Her own loops are never a mystery.
live mystery: Film? = if ride.show is :film(film) and not @seen.has(film) { film } else { none }

task punch_ticket {
  run while ride.viewing == :playing
  restart on @mystery

  film = @mystery else return
  stub = Stub.from_name(film.name) else panic("this film has no stub")
  await ride.let_pass(time_to_watch)
  @stubs.change(it => if not it.seen.has(stub) { it.seen.push(stub) })
}

fn use_ticket(show: Show) {
  ride.go_to(show)
  if @mystery is none { ride.take_seat() }
}

pub view Tally() {
  <p class="tally">
    if @unseen == 0 {
      "You've seen them all"
    } else {
      "{@unseen.with_noun("film", "films")} to find"
    }
  </p>
}

pub view Tickets() {
  <nav class="tickets" aria-label="Screens">
    for film in Film.all {
      <Ticket show={:film(film)} is_seen={@seen.has(film)}>
        if @seen.has(film) {
          <Billing
            title={film.title}
            first_frame={film_frames(film)[0]}
            screen={film_screen(film)}
          />
        } else {
          <span class="still mystery" aria-hidden="true">"?"</span>
          <span><b>"Screen {Int(film) + 1}"</b><small>"Not seen yet"</small></span>
        }
      </Ticket>
    }
    for entry in easel.shelf.loops {
      own = entry.sketch
      <Ticket show={:own(entry.id)} is_seen={true}>
        <Billing title={own.name} first_frame={own.cels[0].picture()} screen={own_screen(own)}/>
      </Ticket>
    }
  </nav>
}

view Ticket(show: Show, is_seen: Bool, children: view()) {
  <button
    class="ticket"
    class.seen={is_seen}
    aria-current={show == ride.show}
    on.click={use_ticket(show)}
  >
    children()
  </button>
}

view Billing(title: Str, first_frame: [Mark], screen: Screen) {
  <Still marks={first_frame} tint={tint_of(0, screen.fence.frames)}/>
  <span>
    <b>{title}</b>
    <small>"{meters_text(screen.fence.seat)} · {speed_text(screen.pace)}"</small>
  </span>
}
