# Cat Into Box

A very large, nearly liquid cat wants to sit in twelve containers that look too small. Set its leap, and watch it squash, ooze and fall asleep. Speed forces it through a narrow neck, but can bounce it out again. Each success becomes a portrait, which you can save as a picture, and the best for each container hangs in a gallery.

To aim, drag back anywhere in the room and let go, or use the sliders or the arrow keys. Space leaps, R calls the cat back, and N goes to the next container. Pick any frame in the gallery to play that one.

It's a web page that draws on a 2D canvas, written in Stet. Stet's pages are experimental, and this one has only been tried in Chromium.

    stet run --watch    # serves the page, and needs Node 22.15 or later
    stet test           # needs Chromium too
    stet prove
    stet release        # writes the site to site/dist

## Where the spec is silent

- "Below the rim" means below the rim **and between the walls**. A cat on the floor beside a vase scores nothing.
- The percentage is rounded down, and a success is 1% or more. On a tie, the earlier portrait stays.
- Every success is shown as a portrait, but only each container's best is kept, in this browser.
- The cat oozes for about three seconds and then sleeps where it is, even if that's halfway over a rim.
- Ears, tail and fur are only drawn, and aren't part of its area. It passes in front of table legs, handles, flaps and the glass's stem.
- A leap that's abandoned before the cat settles isn't judged.

## The rules, and how they're kept

The cat is a ring of 56 points. The physics proposes each step, and an exact check in whole numbers accepts or refuses it. If it's refused, the cat stays where it was. So the first three rules are checked at every step, and what's proved is that the check lets no bad step through.

| Rule | Proved | Only tested |
|-|-|-|
| The cat never tears. | Its outline is always one closed ring that doesn't cross itself, with no link over 24 units long. The cat is about 124 across. | That it's drawn from that outline. |
| Its area is constant. | It's always within 1% of 12,000. | |
| It never passes through a wall. | When it moves, no part of its outline touches the center line of any wall that the leap was given, even partway through a step. | That a room gives the right walls, that the cat starts clear of them and keeps out of their thickness, and that its ears and tail stay on its side. |
| Fit is judged only after it settles. | A fit is given only once no point has strayed more than one unit, across or down, for 240 steps in a row, which is half a second. After that nothing changes. | That the page shows nothing sooner. |
| Fit is the share of its area below the rim. | | The measurement, against shapes worked out by hand. |
| A worse leap never replaces the best. | Offering a portrait to the album leaves the higher of the two fits, with its own portrait, and changes no other container. | Saving it across reloads and tabs, and what the gallery shows. |

The physics itself is only tested: that the cat bounces and oozes, that every gold frame can be won, that a leap ends the same way at any frame rate, and that 36 leaps at full power all settle with no step refused. Once, by hand, all 110,292 leaps that a player can set were run in a native build of the physics. Each settled within 15 seconds, and no step was refused. Nothing tests what the sounds are like.

## The code

It's all in site/src.

| Part | Files |
|-|-|
| The rules | grid, body, stillness, leap, container, album |
| The physics | cat, squeeze, wall, polygon, vector |
| The house | level, room, rooms |
| Aiming, and what's shown | aim, drag, playback, camera, figure, coat, and paint/ |
| The page's state | game, keys, preferences, sound, download |
| Its views | app, stage, controls, verdict, gallery, picture, help |

The page uses Stet's look, icons, dialog and shortcuts. It leaves out toasts, since a result should stay until the next leap. The portrait isn't in a dialog, since that would block the drag that starts the next leap.
