# Reviews

## 2027-01-08, at e578c47

No bug found.

### What was tried

All in Chromium on the built page, except where it says that the rules were called directly.

- **Verdicts.** 249 layouts near the answers of all eighteen scenes, against a separate model in exact
  fractions. All 831 verdicts agreed, of all four kinds, and so did every count.
- **Snapping.** The anchor from exactly 15 units, by mouse, and from nearer by a finger with a second
  one down. Calling the rules directly, she and each piece were let go near free outlines with the rod
  bent at random, in the charted scenes and 28 depths, and always snapped.
- **The trench.** Each of the first 200 depths opened in under 0.4 s, and the deepest number opens too.
  Calling the rules directly, copying the hints by eye won each of the first 188, in up to twelve rounds.
- **Saved work.** Undoing a start over, reloading in a drag, starting over or reloading in a feast,
  winning twice, two tabs, and saved progress that's cut short.
- **Input.** Letting go outside the canvas, two mouse buttons at once, keys behind the help, on the
  slider and after the focused button has gone, and windows from 320 to 1,280 pixels wide.

Not tried: a real phone, or any other browser. The drawing was only looked at, in a few screenshots.

### For the owner to decide

Each of these was seen. README.md allows it or is silent, but a player could be hurt. Places are
(x, y, angle).

1. **A snap can take away a win.** In First Light, drag her to (330, 460), show both hints, and hold the
   slab at (540, 414). The count is 1 of 1. Let go, it snaps to (540, 400) and the count is 0 of 1. The
   ticket asks for that snap. Should a layout that already wins be left alone?
2. **A blocked snap gives no sign of why.** In Dropped Anchor, show the first hint, snap her, and let the
   lure go at (562, 135), 8 units from its outline. It doesn't snap, since the shard starts on the
   outlined lure. The ticket has no such exception, though a layout has to stay legal. Should the page
   point out what's in the way?
3. **Her rod doesn't always keep its bend when she snaps,** though the ticket says that it does. In Four
   Corners, with the pieces on their outlines, drag her from (600, 300, 351) to (665, 652). The links lie
   at 290, 335 and 35 degrees before, at 271, 61 and 61 there, and at 264, 63 and 61 once she has snapped.
   The other choice is to refuse the snap.
4. **Two tabs on one scene overwrite each other's layout, with no warning.** Open Dropped Anchor in both.
   Move her and the anchor in the first, move the shard in the second, and reload the first. Its two
   moves are gone. Wins aren't affected.
5. **Starting over can't be undone after a reload.** Backspace does it without asking, and saves at once.
6. **A drag that ends exactly where it began doesn't snap.** With the anchor at (920, 541, 330) and its
   hint showing, drag it away and back to that point. It stays, as it would after a click.

## 2027-01-08, second review, at 5939af6

One bug found. This review looked where the first didn't.

### The bug

**On a phone, tapping some watchers doesn't show their view.**

- **Input.** On a touch screen of 390 by 844, open Four Corners and tap Mabel, the fish at the bottom
  right. Her eye is at (1110, 90) in the sea.
- **Right answer.** Her view opens and stays open. SPEC.md says "Clicking a watcher shows what it can
  see", and README.md that the game also plays by touch.
- **What it did.** Her view shows while the finger is down, and closes as soon as it lifts. That happened
  five times in five, with taps of up to 0.2 s. Tapping Pip works, and so does a mouse on Mabel, or
  tapping her name below the sea.
- **In a page test,** it shows with `add_touch_screen`, `resize(390, 844)`, and `finger_down` and
  `finger_up` on her eye. `.banner` is there between those two steps, and gone after them.

Each of the 60 watchers in the charted scenes was tapped on its eye, at three sizes. These failed:

| Screen | Watchers |
|-|-|
| 390 by 844 | Mabel in Four Corners, and Otis in The Coral Garden |
| 844 by 390 | Juno in Lean Times, and Otis in The Wreck of the Marigold |
| 360 by 640 | Mabel in scenes 4 and 8, Otis in 5 and 6, Pip in 7, Juno in 9 and 10, and Nell in 12 and 18 |

### What else was tried

All in Chromium on the built page, except where it says that the rules were called directly.

- **The drawing.** In 88 layouts, from all eighteen scenes and twelve depths, the shapes that the page
  paints as the darkest water and as each watcher's blacked-out view were compared with separate ray
  casting. They agreed at about 450,000 points, allowing 2 units at the edge of the darkest water.
- **Random play.** About 1,900 drags, turns, keys and undos led to those layouts, with the sea either way
  up. Nothing panicked, and the verdicts were the same after each reload.
- **The trench.** Depths 201 to 800 each opened in about a second or less, with nobody fooled.
- **Saved work.** Storage that's blocked, and storage that fills and is then freed. The player is told,
  and the win is saved once there's room. Going Back to an old copy of the page loses no later move.
- **Keys.** Caps Lock, keys behind the list of scenes, opening the help in a drag, and pushing the lure
  into scenery. Calling the rules directly, none of about 4,300 hops that had room to land was refused.
- **Sound and screens.** Sound starts after reopening a scene with a watcher already fooled. The victory
  card's Next scene button is on the screen at four phone sizes.

Not tried: a real phone, or any other browser. Touch was Chromium's emulation.

### For the owner to decide

Each of these was seen, and README.md is silent on it. The first review's six are still open.

1. **The banner can cover the watcher whose view it names.** At 390 by 844 in Four Corners, Mabel is
   wholly behind "Show everything". It keeps out of the way of swimmers only.
2. **The letter keys do nothing on a Russian keyboard.** N, W and E were tried, and Ctrl+Z does work.
   N is the only key that chooses a thing, so the keyboard alone can't play without switching layouts.
3. **Turning a thing can move it, and turning back doesn't return it.** In Four Corners, drag the plank to
   (600, 700), and press E 18 times and then Q 18 times. It ends at (555, 622), having pushed itself off
   the edge of the sea.
4. **A very small window has no room for the verdicts.** At 320 by 256, which is a 1,280 by 1,024 window
   zoomed to 400%, the list of watchers has no width. Only the count is left.
