import storage
import ./coat { Coat }

live saved_coat = storage.slot("cat-into-box.coat", Coat.ginger)
pub live chosen_coat = @saved_coat.value

pub fn choose_coat(choice: Coat) { @saved_coat.set(choice) }

pub view CoatPicker() {
  <fieldset class="coats">
    <legend>"Your cat: {@chosen_coat.title}"</legend>
    for choice in Coat.all {
      <input
        type="radio"
        name="coat"
        aria-label={choice.title}
        style.background-color={choice.fur}
        checked={choice == @chosen_coat}
        on.change={choose_coat(choice)}
      />
    }
  </fieldset>
}
