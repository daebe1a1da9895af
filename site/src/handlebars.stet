// The controls for riding.
import icons { Icon }
import ./ride
import ./units { distance_step, farthest, meters_text, nearest, speed_step, speed_text, top_speed }

pub view Handlebars() {
  live speed: Int = ride.bicycle.target_speed()
  live distance: Int = ride.bicycle.wanted_distance

  <div class="handlebars">
    <button class="primary brake" on.click={ride.stop_or_go()}>
      if ride.is_stopped {
        <Icon name={icons.bike}/>
        "Ride on"
      } else {
        <Icon name={icons.hand}/>
        "Stop"
      }
    </button>
    <Slider
      label="Speed"
      reading={speed_text(@speed)}
      amount={@speed}
      low={0}
      high={top_speed}
      step={speed_step}
      on.slide={ride.pedal(value)}
    />
    <Slider
      label="Distance"
      reading={meters_text(@distance)}
      amount={@distance}
      low={nearest}
      high={farthest}
      step={distance_step}
      on.slide={ride.steer(value)}
    />
  </div>
}

// While a slider has the focus, it keeps Left and Right from the page's shortcuts.
pub view Slider(
  label: Str,
  amount: Int,
  low: Int,
  high: Int,
  step: Int,
  reading: Str? = none,
  is_disabled: Bool = false,
  on.slide: Int,
) {
  <div class="slider">
    <span>{label}</span>
    <b>{reading else ""}</b>
    <input
      type="range"
      aria-label={label}
      aria-valuetext={reading}
      min={low}
      max={high}
      step={step}
      value={amount}
      disabled={is_disabled}
      on.input={on.slide(value)}
      on.keydown={if event.key is "ArrowLeft" | "ArrowRight" { event.stop_propagation() }}
    />
  </div>
}
