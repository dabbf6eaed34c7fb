import icons { Icon }
import widgets/dialog
import widgets/shortcuts
import ./keys

pub view Help() {
  var is_open = false

  <button class="ghost" on.click={@is_open = true}><Icon name={icons.info}/>"How to play"</button>
  if @is_open {
    <dialog.Dialog class="help" aria-label="Instructions" on.close={@is_open = false}>
      // If the focus began at the button, a short screen would open at the end of the text.
      <h2 tabindex="-1" autofocus>"Getting a cat into things"</h2>
      <p>
        "Drag back anywhere in the room and let go, or use the sliders. Speed forces the cat "
        "through a narrow neck, but can bounce it out again. It oozes until it falls asleep."
      </p>
      <p>
        "Once it has settled, you score the share of its body that's inside and below the rim. "
        "Ears and tail don't count. Each container keeps your best."
      </p>
      <p>
        "A first portrait or a new best goes up in its container's frame by itself. To put up any "
        "other, choose Hang this one on its card. It stays until you hang another there or set a "
        "new best, and your best and your gold frame are still yours."
      </p>
      <h3>"Your own containers"</h3>
      <p>
        "Choose Make a container, then drag its handles or type its six numbers, and give it a "
        "glaze and a name. It has no gold frame and isn't in the tally. Some shapes let very "
        "little cat in."
      </p>
      <p>
        "Your shelf, below the gallery, holds twelve, and one of each shape. Next and N stay on "
        "the shelf while you're playing there. A container's name and glaze can be changed, and "
        "its best stays. For another shape, choose Make one like this. Removing one takes its "
        "best with it."
      </p>
      <p>
        "Copy link lets you send a container to a friend, without your score. It opens in their "
        "workshop, and nothing is saved until they save it."
      </p>
      <shortcuts.Sheet commands={keys.commands}/>
      <footer>
        <button class="primary" on.click={@is_open = false}>"Back to the cat"</button>
      </footer>
    </dialog.Dialog>
  }
}
