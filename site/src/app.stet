import ./lane { Film }
import ./picture { tint_of }
import ./program { frames_of }
import ./still { Still }

view Page() {
  <main>
    for film in Film.all {
      frames = frames_of(film)
      <div style.display="flex" style.height="128px">
        for i, frame in frames key i { <Still marks={frame} tint={tint_of(i, frames.size)}/> }
      </div>
    }
  </main>
}
