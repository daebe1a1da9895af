// Tells the rider how to find the film that she's passing.
import icons { Icon }
import ./picture { tint_of }
import ./ride
import ./strips { columns }
import ./viewing { Viewing }

// The style sheet keeps room for this, so that nothing shifts when the advice changes.
const longest_advice: Text? = Viewing.all.map(it => "{it.advice}").max_by(it => it.size)

pub view Usher() {
  <div class="usher">
    <div>
      <div class="advice" data-longest={longest_advice}>
        <p role="status" class.playing={ride.viewing == :playing}>{ride.viewing.advice}</p>
      </div>
      <Gauge/>
    </div>
    <button on.click={ride.take_seat()}><Icon name={icons.flashlight}/>"Show me"</button>
  </div>
}

// Each gap has a mark at the height of the frame that it shows. They're level when it's in focus.
view Gauge() {
  live frames = ride.screen.fence.frames
  live seen = ride.screen.frames_in_view(ride.eye_at_wall)

  <figure class="gauge" class.unfenced={not ride.has_fences}>
    <svg viewBox="0 0 {columns} {@frames}" preserveAspectRatio="none" aria-hidden="true">
      for gap, frame in @seen key gap {
        <rect x={gap} y={frame} width="0.7" height="1" fill="{tint_of(frame, @frames)}"/>
      }
    </svg>
    <figcaption>"The frame in each gap." <br/> "Get them level."</figcaption>
  </figure>
}
