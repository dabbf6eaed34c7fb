// The panel beside the room.
import icons { Icon }
import ./game
import ./help { Help }
import ./level { Level }
import ./pot_tools { PotTools }
import ./preferences { CoatPicker }
import ./saved_album
import ./sound { SoundButton }
import ./stage { focus_room }

pub view Controls() {
  <section class="controls" aria-label="This leap">
    <hgroup>
      match game.place {
        :house(level) => {
          <p class="eyebrow">"Container {Int(level) + 1} of {Level.all.size}"</p>
          <h2>{level.title}</h2>
          <p class="hint">{level.hint}</p>
        }
        :own(pot) => {
          widths = pot.design.shape.widths.map(width => "{width}").join(", ")
          <p class="eyebrow">"From your shelf"</p>
          <h2>{pot.design.name}</h2>
          <p class="hint">"Height {pot.design.shape.height}. Widths from rim to base: {widths}."</p>
        }
      }
    </hgroup>
    <dl class="scores">
      <div>
        <dt>"Your best"</dt>
        <dd>
          if game.best == 0 { "None" } else { "{game.best}%" }
        </dd>
      </div>
      if game.place is :house(level) {
        <div class.gold={saved_album.album.has_gold(level)}>
          <dt>"For a gold frame"</dt><dd>"{level.goal}%"</dd>
        </div>
      }
    </dl>
    <div class="sliders">
      <label>
        <span>"Angle" <b>"{game.plan.angle}°"</b></span>
        <input
          type="range"
          aria-label="Angle"
          min="0"
          max="90"
          disabled={game.is_moving}
          value={game.plan.angle}
          on.input={game.set_angle(value)}
        />
      </label>
      <label>
        <span>"Power" <b>"{game.plan.power}"</b></span>
        <input
          type="range"
          aria-label="Power"
          min="0"
          max="100"
          disabled={game.is_moving}
          value={game.plan.power}
          on.input={game.set_power(value)}
        />
      </label>
    </div>
    <div class="actions">
      <button
        class="primary leap"
        disabled={game.is_moving}
        on.click={
          game.leap()
          focus_room()
        }
      >
        <Icon name={icons.paw_print}/>"Leap"
      </button>
      <button
        disabled={game.playback.leap is none}
        on.click={
          game.call_back()
          focus_room()
        }
      >
        <Icon name={icons.rotate_ccw}/>"Call the cat back"
      </button>
    </div>
    if game.place is :own(pot) { <PotTools key={pot.id} pot={pot}/> }
    <div class="extras">
      <CoatPicker/>
      <Help/>
      <SoundButton/>
    </div>
  </section>
}
