// Where the player makes a container, or changes one's name and glaze.
import icons { Icon }
import page
import widgets/dialog
import ./address
import ./bench { Bench }
import ./design { Design, Glaze, longest_name }
import ./draft { Draft, Flaw }
import ./notice
import ./pot { Pot }
import ./saved_shelf
import ./shape { Measure }
import ./shelf { capacity }
import ./stage { enter }
import ./swatches { Swatch, Swatches }

pub var is_open = false
var draft = Draft()
var refusal: Text? = none

// This is none while a new container is being made.
var restyled: Pot? = none

pub fn open(start: Draft) {
  @draft = start
  @refusal = none
  @restyled = none
  @is_open = true
}

pub fn open_to_restyle(pot: Pot) {
  open(Draft.of(pot.design))
  @restyled = pot
}

fn close() {
  @is_open = false
  address.forget_link()
}

task follow_link {
  match address.reading {
    :no_link => return
    :design(sent) => open(Draft.of(sent))
    :broken => {
      notice.show(:broken_link)
      address.forget_link()
    }
  }
}

fn save() {
  design = @draft.finished() catch flaw { return point_out(flaw) }
  original = @restyled else return add(Pot(page.uuid(), design))
  saved_shelf.restyle(original, design.name, design.glaze)
  close()
}

fn add(pot: Pot) {
  match saved_shelf.add(pot) {
    :added => go_to(pot)
    :already_there(twin) => {
      go_to(twin)
      notice.show(:already_on_shelf(twin.design.name))
    }
    :full => @refusal = "Your shelf is full. It holds {capacity} containers, so remove one first."
    :was_removed => panic("a new pot has a new id")
  }
}

fn go_to(pot: Pot) {
  close()
  enter(:own(pot))
}

fn point_out(flaw: Flaw) {
  match flaw {
    :number(part) => {
      @refusal = "{part.title} has to be a whole number from {part.least} to {part.most}."
      Window.focus("draft-{part.name}")
    }
    :name => {
      @refusal = "Give it a name of 1 to {longest_name} characters."
      Window.focus("draft-name")
    }
  }
}

pub view MakeButton() {
  <button class="make" on.click={open(Draft())}>
    <Icon name={icons.amphora}/>"Make a container"
  </button>
}

// A click outside doesn't close it, since that would lose the draft.
pub view Workshop() {
  if not @is_open { return }

  is_new = @restyled is none

  <dialog.AlertDialog class="workshop" role="dialog" aria-labelledby="workshop" on.close={close()}>
    // If the focus began in a field, a phone's keyboard would cover the picture.
    <h2 id="workshop" tabindex="-1" autofocus>"The workshop"</h2>
    <p class="hint">
      if is_new {
        "Drag the handles, or type the numbers. The cat is about 124 across."
      } else {
        "Its shape can't be changed, and its best stays."
      }
    </p>
    <form novalidate on.submit={save()} on.input={@refusal = none}>
      <Bench draft={edit @draft} has_handles={is_new}/>
      <div class="fields">
        if is_new { <Numbers/> }
        <GlazePicker/>
        <label>
          "Name"
          <input id="draft-name" autocomplete="off" value={edit @draft.name}/>
        </label>
      </div>
      if @refusal is some(words) { <p class="alert warning" role="alert">{words}</p> }
      <footer>
        <button type="button" on.click={close()}>"Cancel"</button>
        <button class="primary">
          if is_new { "Save and play" } else { "Save" }
        </button>
      </footer>
    </form>
  </dialog.AlertDialog>
}

view Numbers() {
  <div class="numbers">
    for part in Measure.all {
      <label>
        {part.title}
        <input
          id="draft-{part.name}"
          type="number"
          inputmode="numeric"
          aria-label={part.title}
          min={part.least}
          max={part.most}
          value={@draft.field(part)}
          on.input={@draft.set_field(part, value)}
        />
        <small>"{part.least} to {part.most}"</small>
      </label>
    }
  </div>
}

view GlazePicker() {
  <Swatches
    label="Glaze"
    group="glaze"
    options={Glaze.all}
    chosen={@draft.glaze}
    swatch_of={glaze => Swatch { title: glaze.title, color: glaze.color }}
    on.choose={@draft.glaze = value}
  />
}
