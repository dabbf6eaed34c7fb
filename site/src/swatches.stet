// A row of colors to choose one from, for the cat's coat or a pot's glaze.

pub data Swatch { title: Str, color: Literal }

// `group` is the radio buttons' name, which no other row on the page may have.
pub view Swatches<T: Equal + Copy + Owned>(
  label: Str,
  group: Literal,
  options: [T],
  chosen: T,
  swatch_of: fn(T) -> Swatch,
  on.choose: T,
) {
  <fieldset class="swatches">
    <legend>"{label}: {swatch_of(chosen).title}"</legend>
    for i, option in options key i {
      <input
        type="radio"
        name={group}
        aria-label={swatch_of(option).title}
        style.background-color={swatch_of(option).color}
        checked={option == chosen}
        on.change={on.choose(option)}
      />
    }
  </fieldset>
}
