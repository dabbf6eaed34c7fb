import icons { Icon }
import widgets/dialog
import widgets/shortcuts
import ./keys

pub view Help() {
  var is_open = false

  <button class="ghost" on.click={@is_open = true}><Icon name={icons.info}/>"How to play"</button>
  if @is_open {
    <dialog.Dialog class="help" aria-label="Instructions" on.close={@is_open = false}>
      <h2>"Getting a cat into things"</h2>
      <p>
        "Drag back anywhere in the room and let go, or use the sliders. Speed forces the cat "
        "through a narrow neck, but can bounce it out again. It oozes until it falls asleep."
      </p>
      <p>
        "Once it has settled, you score the share of its body that's inside and below the rim. "
        "Ears and tail don't count. Each container keeps only your best."
      </p>
      <shortcuts.Sheet commands={keys.commands}/>
      <footer>
        <button class="primary" on.click={@is_open = false}>"Back to the cat"</button>
      </footer>
    </dialog.Dialog>
  }
}
