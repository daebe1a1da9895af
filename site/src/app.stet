import ./films/horse
import ./picture { tint_of }
import ./still { Still }

view Page() {
  <main class="columns">
    for frame in 0..6 {
      <Still marks={horse.frame(F64(frame) / 6.0)} tint={tint_of(frame, 6)}/>
    }
  </main>
}
