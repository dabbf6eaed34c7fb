import storage
import ./coat { Coat }
import ./swatches { Swatch, Swatches }

live saved_coat = storage.slot("cat-into-box.coat", Coat.ginger)
pub live chosen_coat = @saved_coat.value

pub fn choose_coat(coat: Coat) { @saved_coat.set(coat) }

pub view CoatPicker() {
  <Swatches
    label="Your cat"
    group="coat"
    options={Coat.all}
    chosen={@chosen_coat}
    swatch_of={coat => Swatch { title: coat.title, color: coat.fur }}
    on.choose={choose_coat(value)}
  />
}
