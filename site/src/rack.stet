// The shelf as the studio shows it, with the controls for whole loops.
import icons { Icon }
import uploads
import widgets/tabs
import ./easel
import ./loop_files
import ./picture { tint_of }
import ./questions
import ./sketch { Name, name_from }
import ./still { Still }

pub view Rack() {
  live is_full = not easel.shelf.can_grow()

  <div class="rack">
    <tabs.Tabs
      id="shelf"
      aria-label="Your shelf"
      items={easel.shelf.ids()}
      selected={easel.chosen}
      on.select={easel.choose_loop(value)}
    >
      view label(id) { <Spine id={id}/> }
    </tabs.Tabs>
    <NameField key={easel.chosen}/>
    <div class="buttons">
      <button disabled={easel.is_ball_standing_in} on.click={loop_files.save_to_file()}>
        <Icon name={icons.download}/>"Save to file"
      </button>
      <button disabled={not easel.shelf.can_shrink()} on.click={questions.remove_loop()}>
        <Icon name={icons.trash_2}/>"Remove loop"
      </button>
    </div>
    <p role="status">
      if @is_full {
        "Your shelf is full."
      } else if loop_files.has_refused_file {
        "That file isn't a loop."
      }
    </p>
    <div class="buttons">
      <button disabled={@is_full} on.click={easel.add_blank_loop()}>
        <Icon name={icons.plus}/>"New loop"
      </button>
      <uploads.FileButton
        disabled={@is_full}
        multiple={false}
        on.files={for file in value { loop_files.open_file(file) }}
      >
        <Icon name={icons.folder_open}/>"Open a file"
      </uploads.FileButton>
    </div>
  </div>
}

view Spine(id: Int) {
  sketch = easel.shelf.nearest(id).sketch

  <Still marks={sketch.cels[0].picture()} tint={tint_of(0, sketch.cels.size)}/>
  <span>{sketch.name}</span>
}

// What's in the field while she's typing, and the name that the loop had when she began.
data Typing { text: Text, old_name: Name }

// The name is saved as it's typed, since Escape or a reload would give the field no last event.
view NameField() {
  var typing: Typing? = none

  fn take_text(text: Str) {
    old_name = @typing?.old_name else easel.drawing.name
    @typing = Typing { text, old_name }
    name = name_from(text) else old_name
    if name != easel.drawing.name { easel.change_setting(:name(name)) }
  }

  <label class="name">
    "Name"
    <input
      autocomplete="off"
      data-never-store=""
      disabled={easel.is_ball_standing_in}
      value={@typing?.text else easel.drawing.name}
      on.input={take_text(value)}
      on.keydown.enter={@typing = none}
      on.blur={@typing = none}
    />
  </label>
}
