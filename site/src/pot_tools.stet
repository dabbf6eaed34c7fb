// What can be done with the pot that's being played.
import icons { Icon }
import widgets/dialog
import ./draft { Draft }
import ./pot { Pot }
import ./saved_shelf
import ./stage { focus_room }
import ./workshop

action ask_to_remove(chosen: Pot) {
  skip if running

  is_sure = await dialog.confirm(
    "Remove {chosen.design.name}?",
    detail: "Its best portrait goes with it, and can't be brought back.",
    accept: "Remove it",
    decline: "Keep it",
    is_destructive: true,
  )

  if not is_sure { return }
  saved_shelf.remove(chosen)
  focus_room()
}

pub view PotTools(chosen: Pot) {
  <div class="tools" role="group" aria-label="This container">
    <button class="small" on.click={workshop.open_to_restyle(chosen)}>
      <Icon name={icons.pencil}/>"Change name or glaze"
    </button>
    <button class="small" on.click={workshop.open(Draft.of(chosen.design))}>
      <Icon name={icons.copy_plus}/>"Make one like this"
    </button>
    <button class="small" on.click={ask_to_remove(chosen)}>
      <Icon name={icons.trash}/>"Remove"
    </button>
  </div>
}
