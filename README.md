# Cat Into Box

A very large, nearly liquid cat wants to sit in twelve containers that look too small. Set its leap, and watch it squash, ooze and fall asleep. Speed forces it through a narrow neck, but can bounce it out again. Each success becomes a portrait, which you can save as a picture, and the best for each container hangs in a gallery, unless you hang another in its place.

To aim, drag back anywhere in the room and let go, or use the sliders or the arrow keys. Space leaps, R calls the cat back, and N goes to the next container. Pick any frame in the gallery to play that one. You can also make containers of your own, keep them and send them to friends.

It's a web page that draws on a 2D canvas, written in Stet. Stet's pages are experimental, and this one has only been tried in Chromium.

    stet run --watch    # serves the page, and needs Node 22.15 or later
    stet test           # needs Chromium too, and with --scripts, Python 3
    stet prove
    stet release        # writes the site to site/dist

## Choosing what hangs

Every portrait's card has a "Hang this one" button, in the house and on your shelf. It puts that portrait in its container's frame, with the pose, coat and percentage that the card shows. The card stays open, and says "Hanging in its frame" in place of the button. A first portrait or a new best goes up by itself, so its card says that from the start. A tie changes nothing unless you hang it, and a miss has no card.

The portrait stays until you hang another there, set a new best there or remove that container. It survives reloads and a new name or glaze, and shows in other tabs.

A frame's plaque gives the true fit of the cat that's pictured there, in that container, unless it shows a best whose saved outline has been torn by damage. Hanging a portrait changes no other container's frame, and never brings back a removed container.

## What the page shows

- **What a card says of your best agrees with "Your best".** Once another tab raises it, the open card reads "Your best is now 100%.", with the same portrait and percentage. It does the same if the best falls, as it can when storage is damaged or cleared, and reads "You have no best here." if there's none left.
- **On a phone,** the card's buttons and "Hanging in its frame" go below the room and its caption, so they cover neither those nor the portrait. The portrait, its label and every button show whole, with no sideways scrolling, from 240 wide at the usual font size and from 360 at sizes up to 24. A phone is any window up to 736 wide or 480 high. On its side, the room is made smaller and the motto is left out, to leave height for the buttons. With large text or zoom you may still have to scroll down to them, and the notice of a failed save can lie over them until it's dismissed.
- **If the browser restarts its graphics,** every picture comes back by itself as it was, as soon as the browser says that it can draw again.
- **In high contrast mode,** each coat and each glaze keeps its color, and the chosen one has a thick ring.

These rules are only tested, though the compiler checks that `Pen.of` is called only for the room, for a picture that's being saved, and by `keep_painted`, which paints a canvas again after a restart. A page test can't set the browser's font size, turn on high contrast or restart its graphics, so scripts in test/ drive Chromium for those.

## Your own containers

"Make a container" opens the workshop. A shape is six whole numbers in the room's units: a height from 80 to 240, and five evenly spaced widths from rim to base. The rim's is 70 to 220, and the others are 50 to 220. Drag the handles on the picture or type the numbers, choose a glaze and a name, and save to play it. Canceling saves nothing, and the game's keys do nothing there. **Some shapes may let very little cat in,** and leaps at these shapes are [checked only by sampling](#the-physics-is-only-tested).

- **Playing.** It stands in the Decanter's place, and plays like any container, but has no gold frame and isn't in the tally. Next and N stay on your shelf, or in the house, whichever is being played. From 50% to 99%, its card reads "More in than out."
- **Your shelf** hangs below the gallery, and holds twelve, oldest first. It survives reloads and shows in other tabs. A thirteenth is refused, and the draft stays.
- **The six numbers are the container.** Saving a shape that's already on the shelf goes to it, and changes nothing. Its name and glaze can be changed, and its best stays. Its shape can't, but "Make one like this" starts from a copy.
- **Removing one** asks first, and takes its best and its framed portrait with it, in every tab. Whoever is playing it goes back to the house, and a leap under way isn't judged. Made again, it has no best.
- **"Copy link"** gives an address with the shape, name and glaze, and no score. Opening it fills in the workshop, and saves nothing. A link with anything missing, malformed or out of range gets a message and the ordinary game.
- **A name** has 1 to 24 characters once trimmed, and names may repeat.
- **Damage** to one saved container costs no other, and raises the damage notice.

A best belongs to the exact shape that it was won in, and is lost only to a better leap or by removing that container. Nothing done with your containers or a link changes the house's twelve or their bests.

## Where the spec is silent

- "Below the rim" means below the rim **and between the walls**. A cat on the floor beside a vase scores nothing.
- The percentage is rounded down, and a success is 1% or more. On a tie, the earlier portrait stays.
- Every success is shown as a portrait, but only each container's best and the one that you've hung there are kept, in this browser.
- **Hanging a worse portrait doesn't cost you your best.** "Your best", the tally, the gold frame with its star, and the aim that a container starts with all go by the best. So a gold frame may hold a 91% cat, and a leap has to beat the best, not that cat, to go up by itself. The best's picture comes back only if you make that leap again and hang it.
- A card says "Hanging in its frame" just while that very portrait is there. So it says so if you repeat the framed leap in the same coat, and its button comes back if another tab hangs something else.
- The cat oozes for about three seconds and then sleeps where it is, even if that's halfway over a rim or still sliding down a jar. Sleep ends the oozing because without it nearly every hit would win gold. It stays awake while it's toppling, with its weight out beyond all that it touches.
- Ears, tail and fur are only drawn, and aren't part of its area. It passes in front of table legs, handles, flaps and the glass's stem.
- A leap that's abandoned before the cat settles isn't judged. Nor is a cat that's stuck because its moves are refused, which waits to be called back. No leap is known to do that.
- If the saved album is damaged, every portrait that can still be read is kept. A notice says so, and names the containers whose portraits couldn't be read, which start again with no best. When that text is saved over, it's copied to `cat-into-box.album.replaced`.
- Each saved cat is measured again as it's read, so a label that's been changed from 77 to 97 is put right, with the same notice. A slightly changed outline can move its label in the same way.
- A name's characters are counted as Unicode code points, so an emoji that's made of several counts as several. A name is one line.
- A number in the workshop that's out of range or not whole is refused on saving. A dragged handle stops at the end of its range.
- As in the house, the shelf's last container has no Next, and N goes round to the first. Going back to the house, by a removal or a reload, leads to the first container that has no portrait, or else no gold.
- A link looks like `/?name=Hourglass&shape=200-160-60-60-160-200&glaze=plum`. Other parameters are ignored, but a repeated one or an untrimmed name spoils it. It leaves the address bar when the workshop closes.
- On the shelf, a container whose portrait can't be read stays, with no best. One whose shape, name or glaze can't be read is lost, and so is one whose saved numbers have changed to another shape's. When that text is saved over, it's copied to `cat-into-box.shelf.replaced`.
- A portrait whose saved outline is torn keeps its best, and is drawn torn, with no notice.
- A portrait that you hung is measured again too, and a false label is put right. If it can't be read, or its outline is torn, the frame shows the best. Either way, the notice names that container until another portrait goes up there. If it's the best that can't be read, the one that you hung stays until your next success there.
- Some damage to a hung portrait puts the best back with no notice, such as a lower number for the best that was saved with it, or a changed id for its container.
- If the browser won't save a portrait that you hang, a notice says so, and it shows only for now, in that tab.
- **A save that fails never loses anything that was already saved.** A new best or a removal that can't be saved shows in that tab, with a notice. After a reload, the container, its best and the portrait that you hung there are as they were. If a later save in that tab gets the change through, the hung portrait goes then.
- An unknown container's name in the album is kept unseen, as a newer version's would be, with no notice.

## The rules, and how they're kept

The cat is a ring of 56 points. The physics proposes each step, and an exact check accepts or refuses it. If it's refused, the cat stays where it was. So the first three rules are checked at every step, and what's proved is that the check lets no bad step through. The proofs of the first five rules cover every container, including any that you make.

| Rule | Proved | Only tested |
|-|-|-|
| The cat never tears. | In play, its outline is one closed ring that doesn't cross itself, with no two neighboring points over 24 units apart. The cat is about 124 across. | That it's drawn from that outline. |
| Its area is constant. | In play, it's within 1% of 12,000. | |
| It never passes through a wall. | A moving cat's outline never touches the center line of a wall, even partway through a step. The walls include the container's sides and bottom. | That the walls are in the right places, and that the cat starts clear of them. That it keeps out of their thickness, and its ears and tail stay on its side. |
| Fit is judged only after it settles. | A fit is given only after half a second, or 240 steps, in which no point has strayed more than one unit across or down. A refused step starts the count again. A verdict is final. | That the page plays the steps in real time and shows nothing sooner. That a judged cat is lying on something, and not asleep in midair. |
| Fit is the share of its area below the rim. | The fit is the measure of the settled cat in the container that's being played. A fit of 1% or more gives a portrait of that cat, with that label. | That the measure is the right share. It's compared with shapes worked out by hand, and with a second way of measuring real cats. |
| A worse leap never replaces the best. | The album, which holds the house's bests, takes a portrait just when its fit is higher. It says truly how the two compare, and changes no other container. Reading an undamaged album keeps every portrait whose label is true. | What's recovered from a damaged album. |
| Your best belongs to the shape that it was won in. | A portrait goes only to its own container on the shelf, and only for a higher fit. The shelf never changes a container's shape or moves a best to another shape. It gives up a best only for a better one, or when the container is removed. | That reading a saved shelf keeps all that's sound. |
| The shelf holds twelve, and a removal lasts. | It never has more than twelve, two of one shape, or one that it has recorded as removed. A new shape goes on the end with no best, and is refused as full only at twelve. The page removes a container only after a question is answered yes. | That the one removed is the one that you were asked about, and that a leap under way there isn't judged. |
| A plaque gives the true fit of the cat that's pictured. | Whatever was saved, a portrait is read back with the measure of its own cat as its label. **The exception is a best whose saved outline is torn,** which keeps its label, true or not. | That each frame draws and labels its own container's portrait. That a sound outline is never taken for a torn one. |
| The portrait that you hang stays until a new best. | A sound one is read back unchanged. It's picked for the frame unless the best is higher than the best that was saved with it. | That the button saves the card's portrait, with the best of that moment. That nothing else takes it down. |
| A save that fails loses nothing that was saved. | Saving a hung portrait never just erases one. The function that does erase one first asks whether that container's changes are saved, and goes on only if they're said to be. | That the answer is true, and is asked for after the new best or the removal. That nothing else is lost, which is tried with each kind of change. |
| Hanging changes no other frame, and brings back no container. | Saving a hung portrait writes only its frame's storage key, which isn't the album's or the shelf's. Two frames share a key only if they're for containers of your own with the same id. | That the button saves nothing else. That each container that you make, or make again, gets a new id. |
| A link is never adjusted to fit. | Numbers make a shape just when there are six, all in range. A link's shape is read only if it's written exactly as "Copy link" writes it. | That a good link opens, with its name and glaze, and saves nothing. |

These limits apply to all of the rules:

- **Saving is mostly only tested.** It's proved that the page saves only through six functions: one each for the album, the shelf, the coat and the sound, one that saves a hung portrait and one that erases it. That they save the right thing, and that it survives reloads and other tabs, is only tested. So is what the page shows.
- The proofs say nothing of a call that panics, and those about the whole page rest on Stet's experimental model of one.
- The claims spell out the 24 units, the area, the one unit and the half second, so loosening one of them in the code breaks a proof.

### When tabs save at once

A browser has no lock on its storage, so if two tabs save within a few milliseconds, one may write over the other's change.

- A tab puts back the bests that it set, so one is lost only if that tab is closed first.
- A tab also puts back the shelf's containers, bests and removals, as it last saved them or heard of them from another tab. It doesn't put back a new name or glaze, or a container whose place another tab has just filled.
- If storage is cleared, an open tab puts back those same things. It doesn't put back what it only read when it opened.
- Each hung portrait has its own key, under `cat-into-box.frame.`. The last one saved there stays, and none is put back.

### The physics is only tested

Nothing proves that a step is ever accepted, or that a cat ever settles. So a referee, in tools/every_leap, plays whole leaps through the page's own `Leap.step`. It checks that:

- no step is refused, and the skin stays in the room and out of every wall's thickness;
- the verdict comes within 15 seconds, for a cat that has been still for half a second;
- that cat has a wall under it, and no more than three quarters of it is out to one side of all that it touches;
- the fit agrees with a separate measurement, by horizontal slices.

`stet test` referees a sample of leaps in every room. `slow/every-leap.sh` referees all 110,292 that a player can set, and they all pass. It takes 20 to 40 minutes on four cores, so run it by hand after changing the physics or a room. It runs a native build. Stet's arithmetic, sines included, is meant to give the same bits in a browser, and 48 leaps that were compared by hand ended exactly alike as JavaScript. To referee the sample as JavaScript, run `stet test --js tools/every_leap/referee.tests`.

There are about 20 million million shapes that a player can make, so those are only sampled. `slow/shapes.sh` referees every third angle and power at 128 of them: the 64 whose numbers are all at their limits, and 64 drawn at random. All 134,912 leaps pass, in about 20 minutes. The least roomy shape let in 13% of the cat at best. `stet test` referees one leap at each of the 64 extremes, and random leaps at random shapes. A leap at a player's own shape can take over 15 seconds to settle, which the referee would refuse but the page waits for. At an untried shape a cat might get stuck or never settle. It still couldn't tear or cross a wall, and it would wait, unjudged, to be called back.

Other tests check that the cat bounces and oozes, that every gold frame can be won, and that a leap ends the same way at any frame rate. Nothing tests what the sounds are like.

## The code

The page is all in site/src.

| Part | Files |
|-|-|
| The rules | grid, body, stillness, leap, container, album, choice |
| The physics | cat, squeeze, wall, polygon, vector |
| The house | level, room, rooms |
| Your own containers, which the code calls pots | shape, design, pot, shelf, link, draft, handle |
| Either kind of container | place |
| Aiming, and what's shown | aim, drag, playback, camera, figure, coat, and paint/ |
| The page's state | game, archive, saved_shelf, saved_choices, address, keys, preferences, sound, download |
| Its views | app, stage, controls, verdict, gallery, picture, help, workshop, bench, pot_tools |

The page uses Stet's look, icons, dialog and shortcuts. It leaves out toasts, since a result should stay until the next leap, and a notice until the next container. The workshop's handles don't use extra/gestures, which pans and zooms a whole picture. The portrait isn't in a dialog, since that would block the drag that starts the next leap.
