# Reviews

## 2027-01-08, at 6eb5552

One small bug was found. It needs the browser's storage to be full.

### Tried

- The released page in Chromium: hanging ties and worse portraits, pressing twice, keys under dialogs, a drag let go outside the room, and the card at seven screen sizes from 320 wide.
- Four tabs leaping at once, a container removed and made again while another tab renames it, and Back to a page that missed changes. Storage that's full, blocked, cleared or cut short.
- Ten odd names through a link and a reload, some of which look like the saved JSON, and seven broken links.
- 109,314 one-character changes to a saved album and shelf of two portraits each. None cost both portraits.
- The project's referee on 195 leaps at each of 162 new shapes, most with numbers near their limits, and on every leap at three tall ones with narrow necks. No cat tore, crossed a wall, got stuck or was measured wrongly. One leap was slow: see below.

### Bugs

**1. A new best that can't be saved still erases the saved portrait that you hung.**

- Input: with nothing saved, at the Delivery box, leap 22°, 67 as Ginger (91%). Make the same leap as Silver, and press "Hang this one". Fill the site's `localStorage` to its last character, under any other key. Leap 60°, 45 (100%), and reload.
- Right answer: the frame shows the new 100% or, if that couldn't be saved, Silver at 91%. README.md says that a hung portrait survives reloads, and stays until another is hung or a new best is set. After the reload, neither has happened.
- What it did: the card said "Hanging in its frame", with the notice "Your changes couldn't be saved on this device." After the reload the best is 91%, the frame shows **Ginger**, and Silver's portrait is gone from storage. So a save that failed destroyed something that was already saved.
- The shelf does the same: make 200 and 160, 60, 60, 160, 200, and use 10°, 35 (63%) and then 60°, 85 (100%).

### For the owner to decide

Each of these was seen. The first three need damaged storage.

- **A torn best can keep a false plaque for good.** Save 77% in the Mixing bowl (27°, 84), change its saved `fit` to 97, and drop the last digit of one `x`. The plaque reads 97% with no notice, and a true 77% gets "Your best is still 97%." An earlier ticket ruled that a torn portrait keeps its best, but the latest says that a plaque gives the true fit.
- **A hung portrait can be lost with no notice.** Change its saved `"best":100` to `"best":10`, or one character of its container's `id` on the shelf. The frame goes back to the best. README.md doesn't give either case.
- **A best can be lost or moved with little or no notice,** as README.md allows. Changing `"bowl"` to `"bowk"` in the album empties that frame silently. One changed digit of an outline can change a best's percentage, with only the general damage notice.
- **Hanging a worse portrait hides the best's picture** until that leap is made again, and leaves a gold frame that reads "91% cat inside ★". README.md says both.
- **A leap at a player's shape can outlast the referee's 15 seconds.** At 237 and 75, 57, 142, 213, 209, the leap 64°, 87 is ruled `never_settled`. On the page it settles, as a miss, just after 15 seconds, so no player is hurt. But `stet test` referees random leaps at random shapes, and could very rarely draw one like it.
