import widgets/dialog
import ./controls { Controls }
import ./download
import ./frames
import ./gallery { DamageNotice, Gallery, Tally, YourShelf }
import ./game
import ./keys
import ./notice { NoticeBar }
import ./paint/pen { Pen }
import ./preferences
import ./saved_album
import ./saved_shelf
import ./sound
import ./stage { Stage }
import ./verdict { VerdictCard }
import ./workshop { MakeButton, Workshop }

// No handler, now or later, saves anything except through these. All but the first change only the
// shelf, one frame or one preference, so the album is only ever changed by offering it a portrait.
claim never uses Storage.set except [
  saved_album.offer,
  saved_shelf.change,
  frames.put_up,
  frames.erase,
  preferences.choose_coat,
  sound.toggle,
]

// A new best or a removal has to take down the hung portrait, so neither goes around frames.stet.
claim never uses saved_album.offer except [frames.offer, saved_album.offer_again]
claim never uses saved_shelf.offer except [frames.offer]
claim never uses saved_shelf.remove except [frames.remove]

// The browser may wipe a canvas at any time, so nothing on the page is painted just once. The room
// is painted for every frame, and a picture that's saved is gone as soon as it's made.
claim never uses Pen.of except [pen.keep_painted, stage.animate, download.save_picture]

claim before saved_shelf.remove(_) { dialog.confirm returned true }

view Page() {
  <main on.keydown={keys.press(event)}>
    <header class="masthead">
      <h1>"Cat Into Box"</h1>
      <p>"If it fits, it sits. If it doesn't, it pours."</p>
      <Tally/>
      <MakeButton/>
    </header>
    <DamageNotice/>
    <NoticeBar/>
    <div class="play">
      <div class="stage">
        <Stage/>
        <p class="caption" role="status">{@caption}</p>
        if game.verdict is some(shown) { <VerdictCard shown={shown}/> }
      </div>
      <Controls/>
    </div>
    <Gallery/>
    <YourShelf/>
    <Workshop/>
    <dialog.ConfirmDialog/>
  </main>
}

live caption: Text = match game.playback.fit() {
  some(0) => "None of the cat is inside. It meant to do that."
  some(fit) => "Settled, with {fit}% of the cat inside."
  none if game.is_moving => "Waiting for the cat to settle…"
  none if game.pulled_aim is not none => "Let go to leap."
  none => "Drag back anywhere in the room to aim, and let go to leap."
}
