import ./archive
import ./controls { Controls }
import ./gallery { DamageNotice, Gallery, Tally }
import ./game
import ./keys
import ./preferences
import ./sound
import ./stage { Stage }
import ./verdict { VerdictCard }

// No handler, now or later, saves anything except through these. The last two each set one
// preference, so the album is only ever changed by offering it a portrait.
claim never uses Storage.set except [archive.offer, preferences.choose_coat, sound.toggle]

view Page() {
  <main on.keydown={keys.press(event)}>
    <header class="masthead">
      <h1>"Cat Into Box"</h1>
      <p>"If it fits, it sits. If it doesn't, it pours."</p>
      <Tally/>
    </header>
    <DamageNotice/>
    <div class="play">
      <div class="stage">
        <Stage/>
        <p class="caption" role="status">{@caption}</p>
        if game.verdict is some(shown) { <VerdictCard shown={shown}/> }
      </div>
      <Controls/>
    </div>
    <Gallery/>
  </main>
}

live caption: Text = match game.stage.fit() {
  some(0) => "None of the cat is inside. It meant to do that."
  some(fit) => "Settled, with {fit}% of the cat inside."
  none if game.is_moving => "Waiting for the cat to settle…"
  none if game.pulled_aim is not none => "Let go to leap."
  none => "Drag back anywhere in the room to aim, and let go to leap."
}
