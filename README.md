# Cat Into Box

A very large, nearly liquid cat wants to sit in twelve containers that look too small. Set its leap, and watch it squash, ooze and fall asleep. Speed forces it through a narrow neck, but can bounce it out again. Each success becomes a portrait, which you can save as a picture, and the best for each container hangs in a gallery, unless you hang another in its place.

To aim, drag back anywhere in the room and let go, or use the sliders or the arrow keys. Space leaps, R calls the cat back, and N goes to the next container. Pick any frame in the gallery to play that one. You can also make containers of your own, keep them and send them to friends.

It's a web page that draws on a 2D canvas, written in Stet. Stet's pages are experimental, and this one has only been tried in Chromium.

    stet run --watch    # serves the page, and needs Node 22.15 or later
    stet test           # needs Chromium too
    stet prove
    stet release        # writes the site to site/dist

## Choosing what hangs

Every portrait's card has a "Hang this one" button, in the house and on your shelf. It puts that portrait in its container's frame, with the pose, coat and percentage that the card shows. The card stays open, and says "Hanging in its frame" in place of the button. A first portrait or a new best goes up by itself, so its card says that from the start. A tie changes nothing unless you hang it, and a miss has no card.

The portrait stays until you hang another there, set a new best there or remove that container. It survives reloads and a new name or glaze, and shows in other tabs.

A frame's plaque gives the true fit of the cat that's pictured there, in that container. Hanging a portrait changes no other container's frame, and never brings back a removed container.

## Your own containers

"Make a container" opens the workshop. A shape is six whole numbers in the room's units: a height from 80 to 240, and five evenly spaced widths from rim to base. The rim's is 70 to 220, and the others are 50 to 220. Drag the handles on the picture or type the numbers, choose a glaze and a name, and save to play it. Canceling saves nothing, and the game's keys do nothing there. **Some shapes may let very little cat in,** and leaps at these shapes are [checked only by sampling](#the-physics-is-only-tested).

- **Playing.** It stands in the Decanter's place, and plays like any container, but has no gold frame and isn't in the tally. Next and N stay on your shelf, or in the house, whichever is being played. From 50% to 99%, its card reads "More in than out."
- **Your shelf** hangs below the gallery, and holds twelve, oldest first. It survives reloads and shows in other tabs. A thirteenth is refused, and the draft stays.
- **The six numbers are the container.** Saving a shape that's already on the shelf goes to it, and changes nothing. Its name and glaze can be changed, and its best stays. Its shape can't, but "Make one like this" starts from a copy.
- **Removing one** asks first, and takes its best and its framed portrait with it, in every tab. Whoever is playing it goes back to the house, and a leap under way isn't judged. Made again, it has no best.
- **"Copy link"** gives an address with the shape, name and glaze, and no score. Opening it fills in the workshop, and saves nothing. A link with anything missing, malformed or out of range gets a message and the ordinary game.
- **A name** has 1 to 24 characters once trimmed, and names may repeat.
- **Damage** to one saved container costs no other, and raises the damage notice.

A best belongs to the exact shape that it was won in, and is lost only to a better leap or by removing that container. Nothing done with your containers or a link changes the house's twelve or their bests.

## Where the spec is silent

- "Below the rim" means below the rim **and between the walls**. A cat on the floor beside a vase scores nothing.
- The percentage is rounded down, and a success is 1% or more. On a tie, the earlier portrait stays.
- Every success is shown as a portrait, but only each container's best and the one that you've hung there are kept, in this browser.
- **Hanging a worse portrait doesn't cost you your best.** "Your best", the tally, the gold frame with its star, and the aim that a container starts with all go by the best. So a gold frame may hold a 91% cat, and a leap has to beat the best, not that cat, to go up by itself. The best's picture comes back only if you make that leap again and hang it.
- A card says "Hanging in its frame" just while that very portrait is there. So it says so if you repeat the framed leap in the same coat, and its button comes back if another tab hangs something else.
- The cat oozes for about three seconds and then sleeps where it is, even if that's halfway over a rim or still sliding down a jar. Sleep ends the oozing because without it nearly every hit would win gold. It stays awake while it's toppling, with its weight out beyond all that it touches.
- Ears, tail and fur are only drawn, and aren't part of its area. It passes in front of table legs, handles, flaps and the glass's stem.
- A leap that's abandoned before the cat settles isn't judged. Nor is a cat that's stuck because its moves are refused, which waits to be called back. No leap is known to do that.
- If the saved album is damaged, every portrait that can still be read is kept. A notice says so, and names the containers whose portraits couldn't be read, which start again with no best. When that text is saved over, it's copied to `cat-into-box.album.replaced`.
- Each saved cat is measured again as it's read, so a label that's been changed from 77 to 97 is put right, with the same notice. A slightly changed outline can move its label in the same way.
- A name's characters are counted as Unicode code points, so an emoji that's made of several counts as several. A name is one line.
- A number in the workshop that's out of range or not whole is refused on saving. A dragged handle stops at the end of its range.
- As in the house, the shelf's last container has no Next, and N goes round to the first. Going back to the house, by a removal or a reload, leads to the first container that has no portrait, or else no gold.
- A link looks like `/?name=Hourglass&shape=200-160-60-60-160-200&glaze=plum`. Other parameters are ignored, but a repeated one or an untrimmed name spoils it. It leaves the address bar when the workshop closes.
- On the shelf, a container whose portrait can't be read stays, with no best. One whose shape, name or glaze can't be read is lost, and so is one whose saved numbers have changed to another shape's. When that text is saved over, it's copied to `cat-into-box.shelf.replaced`.
- A portrait whose saved outline is torn keeps its best, and is drawn torn, with no notice.
- A portrait that you hung is measured again too, and a false label is put right. If it can't be read, or its outline is torn, the frame shows the best. Either way, the notice names that container until another portrait goes up there. If it's the best that can't be read, the one that you hung stays until your next success there.
- If the browser won't save a portrait that you hang, a notice says so, and it shows only for now, in that tab.
- An unknown container's name in the album is kept unseen, as a newer version's would be, with no notice.

## The rules, and how they're kept

The cat is a ring of 56 points. The physics proposes each step, and an exact check in whole numbers accepts or refuses it. If it's refused, the cat stays where it was. So the first three rules are checked at every step, and what's proved is that the check lets no bad step through. The proofs of the first five rules cover any room, and so every shape that can be made or linked to.

| Rule | Proved | Only tested |
|-|-|-|
| The cat never tears. | Its outline is always one closed ring that doesn't cross itself, with no link over 24 units long. The cat is about 124 across. | That it's drawn from that outline. |
| Its area is constant. | It's always within 1% of 12,000. | |
| It never passes through a wall. | A leap has its own room's walls, and they include every side and the bottom of the container that it's measured in. When the cat moves, no part of its outline touches the center line of any of them, even partway through a step. | That the room's edges and furniture give the right walls, and that walls are rounded to the grid correctly. That the cat starts clear of them and keeps out of their thickness, and that its ears and tail stay on its side. |
| Fit is judged only after it settles. | A fit is given just when 240 steps in a row, at 480 a second, have left every point within one unit, across and down, of where it was before them. A refused step starts the count again. After the verdict, the leap never changes. | That the page plays those steps in real time and shows nothing sooner. Sleep holds a cat still, so the proof would let one be judged anywhere, and it's only tested that a judged cat is lying on something. |
| Fit is the share of its area below the rim. | A leap's fit is what `Container.fit` measures for the settled outline, in this room's container. A fit of 1% or more gives a portrait of that outline. Every portrait that's offered for saving is labeled with that measure of its own cat, in the container that it's offered for. So is every portrait that's read back, unless its outline is no longer a whole cat's. | That `Container.fit` measures the right share. It's compared with shapes worked out by hand, and with a second way of measuring on real cats. |
| A worse leap never replaces the best. | Offering a portrait to the album leaves the higher of the two fits, with its own portrait, says truly how they compare, and changes no other container. None of the album's methods loses a portrait, except to a better one. Reading back a valid album changes no portrait whose label is true. Nothing on the page writes to storage except through `archive.offer` and the four functions that save the shelf, a frame's choice, the coat and the sound. | What those five functions write. Saving across reloads and tabs, what's recovered from a damaged album, and what the gallery shows. |
| Your best belongs to the shape that it was won in. | Offering a portrait to the shelf changes only that container, and only for a higher fit. None of the shelf's methods changes a container's shape or loses its portrait, except to a better one or by removing it. Mending a shelf from another copy never moves a portrait to another shape. No whole cat is read back with a label that's false of its shape. | That reading a saved shelf keeps all that's sound, and what the shelf shows. |
| The shelf holds twelve, and a removal lasts. | It never has more than twelve, two of one shape, or one that's been removed. A new shape goes on the end with no best, and is refused as full only at twelve. The page removes a container only after its question is answered yes. | Reloads and other tabs, leaving a removed container with no verdict, and that the house's album is left alone. |
| A plaque gives the true fit of the cat that's pictured. | Whatever was saved, a portrait that you hung is read back only with the measure of its own cat as its label, in the container that it's read for. A sound one is read back unchanged. The function that picks a frame's portrait gives your choice until the best is higher than when you hung it, and otherwise the best. A best's label is covered above, so one whose saved outline is torn isn't. | That each frame is given its own container's best and choice, and draws and labels the portrait that's picked. That the button hangs the card's portrait. |
| Hanging changes no other frame, and brings back no container. | Saving a choice writes only that frame's key, which isn't the album's or the shelf's. Two containers share a key only if both are your own and have the same id. | That the button saves just that one choice, and that a container that's made again gets a new id. Reloads, other tabs, and a new name or glaze. |
| A link is never adjusted to fit. | Numbers make a shape just when there are six, all in range. A shape is read only from its own exact code. | The rest of a link: its name, its glaze, and that opening it saves nothing. |

The claims spell out the 24 units, the area, the one unit and the half second, so loosening a constant in the code breaks a proof. They say nothing of a call that panics, and those about the whole page rest on Stet's experimental model of one. A browser has no lock on its storage, so if two tabs save within a few milliseconds of each other, one may write over the other's new best. The tab that made it then puts it back, so it's lost only if that tab is closed first. For the same reason, an open tab puts its own bests back into storage that has been cleared. The shelf is mended in the same way, from all that a tab last saved or heard of it, so containers and removals are put back too. A new name or glaze isn't, and nor is a container whose place another tab has just filled. Each frame's choice has a key of its own, under `cat-into-box.frame.`, so there's nothing to mend: the last one saved there stays. A choice isn't put back into cleared storage.

### The physics is only tested

Nothing proves that a step is ever accepted, or that a cat ever settles. So a referee, in tools/every_leap, plays whole leaps through the page's own `Leap.step`. It checks that:

- no step is refused, and the skin stays in the room and out of every wall's thickness;
- the verdict comes within 15 seconds, for a cat that has been still for half a second;
- that cat has a wall under it, and no more than three quarters of it is out to one side of all that it touches;
- the fit agrees with a separate measurement, by horizontal slices.

`stet test` referees a sample of leaps in every room. `slow/every-leap.sh` referees all 110,292 that a player can set, and they all pass. It takes 20 to 40 minutes on four cores, so run it by hand after changing the physics or a room. It runs a native build. Stet's arithmetic, sines included, is meant to give the same bits in a browser, and 48 leaps that were compared by hand ended exactly alike as JavaScript. To referee the sample as JavaScript, run `stet test --js tools/every_leap/referee.tests`.

There are about 20 million million shapes that a player can make, so those are only sampled. `slow/shapes.sh` referees every third angle and power at 128 of them: the 64 whose numbers are all at their limits, and 64 drawn at random. All 134,912 leaps pass, in about 20 minutes. The least roomy shape let in 13% of the cat at best. `stet test` referees one leap at each of the 64 extremes, and random leaps at random shapes. At an untried shape a cat might get stuck or never settle. It still couldn't tear or cross a wall, and it would wait, unjudged, to be called back.

Other tests check that the cat bounces and oozes, that every gold frame can be won, and that a leap ends the same way at any frame rate. Nothing tests what the sounds are like.

## The code

The page is all in site/src.

| Part | Files |
|-|-|
| The rules | grid, body, stillness, leap, container, album, choice |
| The physics | cat, squeeze, wall, polygon, vector |
| The house | level, room, rooms |
| Your own containers, which the code calls pots | shape, design, pot, shelf, link, draft, handle |
| Either kind of container | place |
| Aiming, and what's shown | aim, drag, playback, camera, figure, coat, and paint/ |
| The page's state | game, archive, saved_shelf, saved_choices, address, keys, preferences, sound, download |
| Its views | app, stage, controls, verdict, gallery, picture, help, workshop, bench, pot_tools |

The page uses Stet's look, icons, dialog and shortcuts. It leaves out toasts, since a result should stay until the next leap, and a notice until the next container. The workshop's handles don't use extra/gestures, which pans and zooms a whole picture. The portrait isn't in a dialog, since that would block the drag that starts the next leap.
