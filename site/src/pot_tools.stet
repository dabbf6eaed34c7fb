// What can be done with the pot that's being played.
import icons { Icon }
import widgets/dialog
import ./address
import ./draft { Draft }
import ./frames
import ./pot { Pot }
import ./stage { focus_room }
import ./workshop

action ask_to_remove(pot: Pot) {
  skip if running

  is_sure = await dialog.confirm(
    "Remove {pot.design.name}?",
    detail: "Its best portrait goes with it, and can't be brought back.",
    accept: "Remove it",
    decline: "Keep it",
    is_destructive: true,
  )

  if not is_sure { return }
  frames.remove(pot)
  focus_room()
}

data Copying { link: Text, is_done: Bool }

pub view PotTools(pot: Pot) {
  // What was said about an earlier link goes when the name or the glaze changes.
  var latest_copy: Copying? = none
  live link = address.link_to(pot.design)
  live has_copied = if @latest_copy?.link == @link { @latest_copy?.is_done } else { none }

  action copy_link() {
    skip if running

    sent = copy @link
    is_done = await Clipboard.write(sent)
    @latest_copy = Copying { link: sent, is_done }
  }

  <div class="tools" role="group" aria-label="This container">
    <button class="small" on.click={workshop.open(Draft.of(pot.design))}>
      <Icon name={icons.copy_plus}/>"Make one like this"
    </button>
    <button class="small" on.click={copy_link()}><Icon name={icons.link}/>"Copy link"</button>
    <button class="small" on.click={workshop.open_to_restyle(pot)}>
      <Icon name={icons.pencil}/>"Change name or glaze"
    </button>
    <button class="small" on.click={ask_to_remove(pot)}>
      <Icon name={icons.trash}/>"Remove"
    </button>
    <p role="status">
      if @has_copied == true { "Link copied." }
      if @has_copied == false {
        "This browser wouldn't copy the link, so here it is: " <code>{@link}</code>
      }
    </p>
  </div>
}
