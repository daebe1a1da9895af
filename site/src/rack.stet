// The shelf as the studio shows it, with the controls for whole loops.
import icons { Icon }
import widgets/tabs
import ./easel
import ./picture { tint_of }
import ./still { Still }

pub view Rack() {
  live is_full = not easel.shelf.can_grow()

  <div class="rack">
    <tabs.Tabs
      id="shelf"
      aria-label="Your shelf"
      items={easel.shelf.ids()}
      selected={easel.chosen}
      on.select={easel.choose_loop(value)}
    >
      view label(id) { <Spine id={id}/> }
    </tabs.Tabs>
    <p role="status">
      if @is_full { "Your shelf is full." }
    </p>
    <div class="buttons">
      <button disabled={@is_full} on.click={easel.add_blank_loop()}>
        <Icon name={icons.plus}/>"New loop"
      </button>
    </div>
  </div>
}

view Spine(id: Int) {
  sketch = easel.shelf.nearest(id).sketch

  <Still marks={sketch.cels[0].picture()} tint={tint_of(0, sketch.cels.size)}/>
  <span>{sketch.name}</span>
}
