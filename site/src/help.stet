// Explains the trick, with a toy fence seen from above.
import widgets/dialog
import widgets/shortcuts
import ./handlebars { Slider }
import ./keys { commands }
import ./picture { tint_of }
import ./strips { frame_of }

// The toy is measured in the drawing's own units. Its gaps line up from 150 away.
const frames = 3
const strip_width = 20
const pitch = 45
const gap_width = 15
const wall_y = 22
const setback = 50
const fence_y = wall_y + setback
const gaps = [120, 165, 210, 255, 300]

pub view Help(on.close) {
  <dialog.Dialog class="help" aria-label="How it works" on.close={on.close()}>
    <header>
      <h2>"Nothing here moves but you"</h2>
      <button on.click={on.close()}>"Close"</button>
    </header>
    <div class="columns">
      <Toy/>
      <div class="stack">
        <p>
          "Each wall holds a few frames, cut into thin strips and dealt out in order. From the right "
          "distance, the pickets hide all the frames but one. Ride on, and the gaps slide to the next."
        </p>
        <p>
          "Find a film's distance and speed to punch its ticket. Use the sliders or the keys, or drag "
          "the view: sideways for speed, and up or down for distance."
        </p>
        <shortcuts.Sheet commands={commands()}/>
      </div>
    </div>
  </dialog.Dialog>
}

view Toy() {
  var along = 210
  var distance = 150

  live landings = gaps.map(gap => gap + (gap - @along) * setback / @distance)
  live seen = @landings.map(x => "{frame_of(x.floor_div(strip_width), frames) + 1}")

  <div class="toy stack">
    <svg viewBox="0 0 420 250" role="img" aria-label="A wall, a fence and the rider, from above">
      for strip in 0..21 { <Strip strip={strip}/> }
      for x in -15..420 by pitch {
        <rect
          x={F64(x) + F64(gap_width) / 2}
          y={fence_y - 3}
          width={pitch - gap_width}
          height="6"
          class="picket"
        />
      }
      for i, x in @landings key i {
        <line x1={@along} y1={fence_y + @distance} x2={x} y2={wall_y}/>
      }
      <circle cx={@along} cy={fence_y + @distance} r="15"/>
      <text x={@along} y={fence_y + @distance + 4}>"you"</text>
    </svg>
    <p role="status">"The gaps show frames {@seen.join(", ")}."</p>
    <div class="row">
      <Slider
        label="Ride along"
        amount={@along}
        low={120}
        high={300}
        step={5}
        on.slide={@along = value}
      />
      <Slider
        label="Drift out"
        amount={@distance}
        low={70}
        high={160}
        step={5}
        on.slide={@distance = value}
      />
    </div>
  </div>
}

view Strip(strip: Int) {
  frame = frame_of(strip, frames)
  tint = tint_of(frame, frames)

  <rect x={strip * strip_width} width={strip_width - 1} height={wall_y} fill="{tint}"/>
  <text x={strip * strip_width + strip_width / 2} y="15">"{frame + 1}"</text>
}
