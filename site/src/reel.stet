// The row of frames under the pad.
import ./easel
import ./picture { tint_of }
import ./still { Still }

pub view Reel() {
  <div class="reel">
    for at in 0..easel.drawing.cels.size { <Thumbnail at={at}/> }
  </div>
}

view Thumbnail(at: Int) {
  cel = easel.drawing.cels.get(at) else return

  <button
    class="thumbnail"
    aria-label="Frame {at + 1}"
    aria-current={at == easel.frame}
    on.click={easel.choose_frame(at)}
  >
    <Still marks={cel.picture()} tint={tint_of(at, easel.drawing.cels.size)}/>
    <span>"{at + 1}"</span>
  </button>
}
