# Reviews

## 2027-01-08, at 6eb5552

One small bug was found. It needs the browser's storage to be full.

### Tried

- The released page in Chromium: hanging ties and worse portraits, pressing twice, keys under dialogs, a drag let go outside the room, and the card at seven screen sizes from 320 wide.
- Four tabs leaping at once, a container removed and made again while another tab renames it, and Back to a page that missed changes. Storage that's full, blocked, cleared or cut short.
- Ten odd names through a link and a reload, some of which look like the saved JSON, and seven broken links.
- 109,314 one-character changes to a saved album and shelf of two portraits each. None cost both portraits.
- The project's referee on 195 leaps at each of 162 new shapes, most with numbers near their limits, and on every leap at three tall ones with narrow necks. No cat tore, crossed a wall, got stuck or was measured wrongly. One leap was slow: see below.

### Bugs

**1. A new best that can't be saved still erases the saved portrait that you hung.**

- Input: with nothing saved, at the Delivery box, leap 22°, 67 as Ginger (91%). Make the same leap as Silver, and press "Hang this one". Fill the site's `localStorage` to its last character, under any other key. Leap 60°, 45 (100%), and reload.
- Right answer: the frame shows the new 100% or, if that couldn't be saved, Silver at 91%. README.md says that a hung portrait survives reloads, and stays until another is hung or a new best is set. After the reload, neither has happened.
- What it did: the card said "Hanging in its frame", with the notice "Your changes couldn't be saved on this device." After the reload the best is 91%, the frame shows **Ginger**, and Silver's portrait is gone from storage. So a save that failed destroyed something that was already saved.
- The shelf does the same: make 200 and 160, 60, 60, 160, 200, and use 10°, 35 (63%) and then 60°, 85 (100%).

### For the owner to decide

Each of these was seen. The first three need damaged storage.

- **A torn best can keep a false plaque for good.** Save 77% in the Mixing bowl (27°, 84), change its saved `fit` to 97, and drop the last digit of one `x`. The plaque reads 97% with no notice, and a true 77% gets "Your best is still 97%." An earlier ticket ruled that a torn portrait keeps its best, but the latest says that a plaque gives the true fit.
- **A hung portrait can be lost with no notice.** Change its saved `"best":100` to `"best":10`, or one character of its container's `id` on the shelf. The frame goes back to the best. README.md doesn't give either case.
- **A best can be lost or moved with little or no notice,** as README.md allows. Changing `"bowl"` to `"bowk"` in the album empties that frame silently. One changed digit of an outline can change a best's percentage, with only the general damage notice.
- **Hanging a worse portrait hides the best's picture** until that leap is made again, and leaves a gold frame that reads "91% cat inside ★". README.md says both.
- **A leap at a player's shape can outlast the referee's 15 seconds.** At 237 and 75, 57, 142, 213, 209, the leap 64°, 87 is ruled `never_settled`. On the page it settles, as a miss, just after 15 seconds, so no player is hurt. But `stet test` referees random leaps at random shapes, and could very rarely draw one like it.

## 2027-01-08, second review, at 46a5f01

Two small bugs were found, both in what the page shows. Neither loses anything that's saved. The code hasn't changed since the review above, so its findings still stand.

### Tried

- The released page in Chromium, with two tabs taking 415 random turns to leap, hang, reglaze, remove, make and reload. After each turn, both tabs' plaques and pictures matched a separate model of the rules.
- One leap at each of 100,000 random shapes, aimed near the container, and every second angle and power in the house. Each settled within 15 seconds with no step refused, and its fit stayed within a point over five more seconds. In every final pose, the head was on the body and no ear or tail crossed a wall.
- All twelve golds and a full shelf, won on the page. The 24 fits matched the native build's.
- Two fingers, a canceled touch and turning the phone during a drag. Caps Lock, Enter held on "Remove", and keys after the focus has moved. Thirteen odd ways to type a number, and pictures saved under seven odd names.
- Drawing seven badly damaged outlines, a damaged coat and sound setting, and full storage that's later freed.
- The card at widths from 240 to 1,400 and at three font sizes, dark mode, high contrast, and a restart of the browser's graphics.

### Bugs

**1. On a phone with large text, the card loses three of its four buttons.**

- Input: on a screen 360 wide, set the browser's default font size to 24, which is Chromium's "Very large". At the Delivery box, leap 60°, 45 as Ginger, and then 70°, 60 as Soot.
- Right answer: the ticket's case 7 says that this card shows its whole portrait, its label and all of its buttons, and that the page doesn't scroll sideways. The ticket also says that "Hang this one" doesn't cover the portrait. It names no font size, and at the usual 16 all is well.
- What it did: "Save the picture", "Again" and "Next" are wholly cut off below the room, so they can't be tapped. No other button saves a picture. "Hang this one" covers 40 pixels of the portrait's width and runs off the room's edge, and the page is 453 wide.
- At size 20, the three buttons show 25 of their 42 pixels of height, and the page is 378 wide. At size 16, they're partly cut off at 288 wide and gone at 240. Those are the widths of a 360 screen that's zoomed to 125% and 150%.

**2. When the browser restarts its graphics, every portrait goes blank until a reload.**

- Input: at the Delivery box, leap 60°, 45. Then restart Chromium's graphics process, by DevTools' `Browser.crashGpuProcess`. That stands in for a graphics driver's reset, or a phone that takes back the memory. Neither of those was tried.
- Right answer: the pictures come back, as the room does. README.md says that a best hangs in the gallery, and that a hung portrait stays until it's replaced or its container is removed.
- What it did: the room came back and could be played, but the open card's picture and all twelve frames stayed blank, with no notice. So an empty gold frame reads "100% cat inside ★". Visiting containers and leaping again didn't bring the frames back. A reload did.

### For the owner to decide

- **In high contrast mode, the four coats are identical empty circles,** with no mark on the chosen one. Only the words above them say which it is.
- **A name can be invisible.** A link with `name=%E2%80%8B`, a zero-width space, saves a container with a blank heading and no name on its plaque. It meets README.md's rule, though three spaces are refused.
- **R and N go by the letter and not the key,** so N does nothing on a Russian layout. The buttons and the gallery do the same jobs.
