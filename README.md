# Cat Into Box

A very large, nearly liquid cat wants to sit in twelve containers that look too small. You set its leap, and watch it squash, ooze and fall asleep. Speed forces it through a narrow neck, but can bounce it out again. Each success becomes a portrait that's labeled with how much cat fit inside, and a good enough fit wins a gold frame. You can also make containers of your own, keep them and send them to friends.

It's a web page that draws on a 2D canvas, written in Stet. Stet's pages are experimental, and this one has only been tried in Chromium.

## Win a first portrait

1. In this folder, run `stet run --watch`, which needs Node 22.15 or later. Open the address that it prints.
2. The cat starts at the Delivery box. Leave Angle at 60°, slide Power to 45, and press "Leap".
3. Wait a few seconds for the cat to settle. A card appears that reads "100% cat inside", and the portrait goes up in a gold frame in the gallery, below the room.
4. Press "Next" for the Mixing bowl, where 27° with a power of 84 wins gold at 77%.

You can also aim by dragging back anywhere in the room and letting go, or with the arrow keys. Space leaps, R calls the cat back, and N goes to the next container. Pick any frame in the gallery to play that one.

## What's proved, and what's only tested

A proof covers every case, and a test only those that it tries. The cat is a ring of 56 points, about 124 units across. The physics proposes each step, and an exact check accepts it or leaves the cat where it was. So the first three rows are checked at every step, and what's proved is that the check lets no bad step through. The first five rows cover every container, including any that you make.

| Subject | Proved | Only tested |
|-|-|-|
| Tearing | In play, the cat's outline is one closed ring that doesn't cross itself, with no two neighboring points over 24 units apart. | It's drawn from that outline. |
| Area | In play, its area is within 1% of 12,000. | |
| Walls | A moving cat's outline never touches the center line of a wall, even partway through a step. The walls include the container's sides and bottom. | The walls are in the right places, and the cat starts clear of them. It keeps out of their thickness, and its ears and tail stay on its side. |
| Settling | A fit is given only after half a second, or 240 steps, in which no point has strayed more than one unit across or down. A refused step starts the count again. A verdict is final. | The page plays the steps in real time and shows nothing sooner. A judged cat is lying on something, and not asleep in midair. |
| Fit | The fit is the measure of the settled cat in the container that's being played. A fit of 1% or more gives a portrait of that cat, with that label. | The measure gives the right share, when it's compared with shapes worked out by hand and with a second way of measuring real cats. |
| The house's bests | The album takes a portrait just when its fit is higher. It says truly how the two compare, and changes no other container. Reading an undamaged album keeps every portrait whose label is true. | All that's sound is recovered from a damaged album. |
| The shelf's bests | A portrait goes only to its own container, and only for a higher fit. The shelf never changes a container's shape or moves a best to another shape. It gives up a best only for a better one, or when the container is removed. | Reading a saved shelf keeps all that's sound. |
| Adding and removing | The shelf never has more than twelve, two of one shape, or one that it has recorded as removed. A new shape goes on the end with no best, and is refused as full only at twelve. The page removes a container only after a question is answered yes. | The one removed is the one that you were asked about, and a leap under way there isn't judged. |
| Labels | Whatever was saved, a portrait is read back with the measure of its own cat as its label, **except for [a best whose outline is torn](#damage).** | Each frame draws and labels its own container's portrait. A sound outline is never taken for a torn one. |
| Hung portraits | A sound one is read back unchanged. It's picked for the frame unless the best is higher than the best that was saved with it. | The button saves the card's portrait, with the best of that moment. Nothing else takes it down. |
| Other frames | Saving a hung portrait writes only its frame's storage key, which isn't the album's or the shelf's. Two frames share a key only if they're for containers of your own with the same id. | The button saves nothing else. Each container that you make, or make again, gets a new id. |
| Failed saves | Saving a hung portrait never just erases one. The function that does erase one first asks whether that container's changes are saved, and goes on only if they're said to be. | The answer is true, and is asked for after the new best or the removal. Nothing else is lost, which is tried with each kind of change. |
| Links | Numbers make a shape just when there are six, all in range. A link's shape is read only if it's written exactly as "Copy link" writes it. | A good link opens, with its name and glaze, and saves nothing. |

- **Saving is mostly only tested.** It's proved that the page saves only through six functions: one each for the album, the shelf, the coat and the sound, one that saves a hung portrait and one that erases it. Only tests show that they save the right thing, and that it survives reloads and other tabs.
- **What the page shows is only tested,** though the compiler checks that `Pen.of`, which starts a painting, is called only for the room, for a saved picture, and by `keep_painted`, which paints again after a graphics restart. Nothing tests what the sounds are like.
- The proofs say nothing of a call that panics, and those about the whole page rest on Stet's experimental model of one.
- The claims spell out the 24 units, the area, the one unit and the half second, so loosening one of them in the code breaks a proof.

### The physics is only tested

Nothing proves that a step is ever accepted, or that a cat ever settles. So a referee, in tools/every_leap, plays whole leaps through the page's own `Leap.step`, and checks four things.

- No step is refused, and the skin stays in the room and out of every wall's thickness.
- The verdict comes within 15 seconds, for a cat that has been still for half a second.
- That cat has a wall under it, and no more than three quarters of it is out to one side of all that it touches.
- The fit agrees with a separate measurement, by horizontal slices.

In the house, all 110,292 leaps that a player can set pass. That's in a native build, but Stet's arithmetic, sines included, is meant to give the same bits in a browser, and 48 leaps that were compared by hand ended exactly alike as JavaScript. Other tests check that the cat bounces and oozes, that every gold frame can be won, and that a leap ends the same way at any frame rate.

A player can make about 20 million million shapes, so 128 are sampled: the 64 whose numbers are all at their limits, and 64 drawn at random. At every third angle and power, all 134,912 leaps pass. **Some shapes may let very little cat in,** and the least roomy of these let in 13% at best. A leap at your own shape can take over 15 seconds to settle, which the referee would refuse but the page waits for. At an untried shape, a cat might get stuck or never settle.

## The rules

### Leaps and fit

- The cat's ears, tail and fur are only drawn, and aren't part of its area. It passes in front of table legs, handles, flaps and the glass's stem.
- It oozes for about three seconds and then sleeps where it is, even if that's halfway over a rim or still sliding down a jar. Without sleep, nearly every hit would win gold. It stays awake while it's toppling, with its weight out beyond all that it touches.
- A leap that's abandoned before the cat settles isn't judged. Nor is a cat that's stuck or never settles, which waits to be called back. No leap is known to do that.
- The fit is the share of the cat's area that's below the rim **and between the walls,** rounded down to a whole percentage. A cat on the floor beside a vase scores nothing.
- A success is a fit of 1% or more. It gets a card with its portrait, which you can save as a picture. A miss has no card.

### Bests and frames

- Each container keeps its best portrait. Only a higher fit replaces it, so on a tie the earlier one stays.
- A first portrait or a new best goes up in the container's frame by itself. "Hang this one" puts up any other, in the house or on your shelf, with the pose, coat and percentage that its card shows. It changes no other frame, and never brings back a removed container.
- A hung portrait stays until you hang another there, set a new best there or remove that container.
- **Hanging a worse portrait doesn't cost you your best.** "Your best", the tally, the gold frame with its star, and the aim that a container starts with all go by the best. So a gold frame may hold a 91% cat, and a leap has to beat the best, not that cat, to go up by itself. The best's picture comes back only if you make that leap again and hang it.
- A frame's plaque gives the true fit of the cat that's pictured there, in that container, unless it shows [a torn best](#damage).

### The card

- A card stays open when you hang its portrait. It says "Hanging in its frame" in place of the button just while that very portrait is there. So it says so from the start for a first portrait, a new best, or the framed leap repeated in the same coat, and the button comes back if another tab hangs something else.
- What it says of your best agrees with "Your best". If another tab raises that, or it falls because storage is damaged or cleared, the open card keeps its portrait and percentage, and reads, for example, "Your best is now 100%." If there's none left, it reads "You have no best here."

### Going from one container to another

- Next and N stay in the house or on your shelf, whichever is being played. The last container of each has no Next, and N goes round to the first.
- A reload, or the removal of the container that's being played, leads to the house's first container that has no portrait, or else its first without gold.

### Your own containers

- "Make a container" opens the workshop. Drag the handles on the picture or type the numbers, choose a glaze and a name, and save to play it. Canceling saves nothing, and the game's keys do nothing there.
- A shape is six whole numbers in the room's units: a height from 80 to 240, and five evenly spaced widths from rim to base. The rim's is 70 to 220, and the others are 50 to 220. A typed number that's out of range or not whole is refused on saving, and a dragged handle stops at the end of its range.
- A name is one line of 1 to 24 characters once trimmed, and names may repeat. Characters are counted as Unicode code points, so an emoji that's made of several counts as several.
- Your container stands in the Decanter's room, in its place. It plays like any other, but has no gold frame and isn't in the tally. From 50% to 99%, its card reads "More in than out."
- Your shelf hangs below the gallery, and holds twelve, oldest first. A thirteenth is refused, and the draft stays.
- **The six numbers are the container,** and a best belongs to the exact shape that it was won in. Saving a shape that's already on the shelf goes to it, and changes nothing. Its name and glaze can be changed, and its best and its hung portrait stay. Its shape can't, but "Make one like this" starts from a copy.
- Removing one asks first, and takes its best and its framed portrait with it, in every tab. A leap that's under way there isn't judged. Made again, it has no best.
- Nothing done with your containers or a link changes the house's twelve or their bests.

### Links

- "Copy link" gives an address with the shape, name and glaze, and no score, such as `/?name=Hourglass&shape=200-160-60-60-160-200&glaze=plum`. Opening it fills in the workshop, and saves nothing. It leaves the address bar when the workshop closes.
- A link is never adjusted to fit. If anything is missing, repeated, malformed or out of range, or the name is untrimmed, you get a message and the ordinary game. Other parameters are ignored.

### Saving

- Your shelf, each container's best and the portrait that you've hung there are saved in this browser. They survive reloads, and show in other tabs. No other portrait is kept.
- **A save that fails never loses anything that was already saved.** A new best, a removal or a hung portrait that can't be saved shows only for now, in that tab, with a notice. After a reload, the container, its best and its hung portrait are as they were. If a later save in that tab gets a new best or a removal through, the hung portrait goes then.
- A browser has no lock on its storage, so if two tabs save within a few milliseconds, one may write over the other's change. After that, or if storage is cleared, an open tab puts some things back, though never what it only read when it opened:
  - It puts back the bests that it set, so one is lost only if that tab is closed first.
  - It puts back the shelf's containers, bests and removals, as it last saved them or heard of them from another tab. It doesn't put back a new name or glaze, or a container whose place another tab has just filled.
  - It never puts back a hung portrait. Each has its own key, under `cat-into-box.frame.`, and the last one saved there stays.

### Damage

Damage to one saved portrait or container costs no other, and all that can still be read is kept. When a damaged album or shelf is saved over, its text is copied to `cat-into-box.album.replaced` or `cat-into-box.shelf.replaced`.

These kinds of damage raise a notice.

- Each saved cat is measured again as it's read, so a label that's been changed from 77 to 97 is put right. A slightly changed outline can move its label in the same way.
- A container whose best can't be read starts again with none, and the notice names it if it's one of the house's. A portrait that you hung there stays until your next success there.
- A container of your own is lost if its shape, name or glaze can't be read, or if its numbers have changed to another shape's.
- If a hung portrait can't be read, or its outline is torn, the frame shows the best. Then, or if its label was put right, the notice names that container until another portrait goes up there.

These kinds raise none.

- A best whose outline is torn is drawn torn, and keeps its label, true or not.
- Some damage to a hung portrait puts the best back, such as a lower number for the best that was saved with it, or a changed id for its container.
- An unknown container's name in the album is kept unseen, as a newer version's would be.

### Screens

- A phone is any window up to 736 wide or 480 high. There the card's buttons and "Hanging in its frame" go below the room and its caption, so they cover neither those nor the portrait. The portrait, its label and every button show whole, with no sideways scrolling, from 240 wide at the usual font size and from 360 at sizes up to 24.
- On a phone that's on its side, the room is made smaller and the motto is left out, to leave height for the buttons. With large text or zoom you may still have to scroll down to them, and the notice of a failed save can lie over them until it's dismissed.
- In high contrast mode, each coat and each glaze keeps its color, and the chosen one has a thick ring.
- If the browser restarts its graphics, every picture comes back by itself as it was, as soon as the browser says that it can draw again.

## Working on it

| Command | What it does |
|-|-|
| `stet prove` | It proves the claims. |
| `stet test` | It runs the tests, and needs Chromium. The referee gets a sample of leaps in every room, one leap at each of the 64 extreme shapes, and random leaps at random shapes. |
| `stet test --scripts` | It also runs the scripts in test/, which need Python 3. They drive Chromium to set the font size, turn on high contrast and restart its graphics, which a page test can't. |
| `stet test --js tools/every_leap/referee.tests` | It referees the house's sample as JavaScript. |
| `slow/every-leap.sh` | It referees every leap in the house, in 20 to 40 minutes on four cores. Run it by hand after changing the physics or a room. |
| `slow/shapes.sh` | It referees the 128 shapes, in about 20 minutes. |
| `stet release` | It writes the site to site/dist. |

In the code, a *level* is one of the house's containers, a *pot* is one of the player's, and a *place* is either. A pot has a *design*, which is a *shape*, a name and a glaze. The *album* holds the levels' bests, and the *shelf* holds the pots and theirs. A *hung* portrait is one that the player put up by hand.

The page is all in site/src. To learn when a frame changes, read frames.stet.

| Part | Files |
|-|-|
| The rules | grid, body, stillness, leap, container, portrait, album, hung_portrait |
| The physics | cat, squeeze, wall, polygon, vector |
| The house | level, room, rooms |
| The player's containers | shape, design, pot, shelf, link, draft, handle |
| Either kind of container | place |
| Reading damaged text | album_recovery, shelf_recovery |
| Aiming, and what's shown | aim, drag, playback, camera, figure, coat, and paint/ |
| The page's state | game, frames, saved_album, saved_shelf, notice, address, keys, preferences, sound, download |
| Its views | app, stage, controls, verdict, gallery, picture, swatches, help, workshop, bench, pot_tools |
| The tests' helpers | player, other_tab, colors, samples |

Tests are beside the files that they test, apart from card_layout.tests and failed_saves.tests, which each cover several. The spec functions, the referee and its slices are kept apart from the code that they check, even where they look like copies of it.

The page uses Stet's look, icons, dialog and shortcuts. It leaves out toasts, since a result should stay until the next leap, and a notice until the next container. The workshop's handles don't use extra/gestures, which pans and zooms a whole picture. The portrait isn't in a dialog, since that would block the drag that starts the next leap.
