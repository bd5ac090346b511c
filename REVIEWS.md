# Reviews

## 2027-01-08, at e578c47

No bug found.

### What was tried

All in Chromium on the built page, except where it says that the rules were called directly.

- **Verdicts.** 249 layouts near the answers of all eighteen scenes, against a separate model in exact
  fractions. All 831 verdicts agreed, of all four kinds, and so did every count.
- **Snapping.** The anchor from exactly 15 units, by mouse, and from nearer by a finger with a second
  one down. Calling the rules directly, she and each piece were let go near free outlines with the rod
  bent at random, in the charted scenes and 28 depths, and always snapped.
- **The trench.** Each of the first 200 depths opened in under 0.4 s, and the deepest number opens too.
  Calling the rules directly, copying the hints by eye won each of the first 188, in up to twelve rounds.
- **Saved work.** Undoing a start over, reloading in a drag, starting over or reloading in a feast,
  winning twice, two tabs, and saved progress that's cut short.
- **Input.** Letting go outside the canvas, two mouse buttons at once, keys behind the help, on the
  slider and after the focused button has gone, and windows from 320 to 1,280 pixels wide.

Not tried: a real phone, or any other browser. The drawing was only looked at, in a few screenshots.

### For the owner to decide

Each of these was seen. README.md allows it or is silent, but a player could be hurt. Places are
(x, y, angle).

1. **A snap can take away a win.** In First Light, drag her to (330, 460), show both hints, and hold the
   slab at (540, 414). The count is 1 of 1. Let go, it snaps to (540, 400) and the count is 0 of 1. The
   ticket asks for that snap. Should a layout that already wins be left alone?
2. **A blocked snap gives no sign of why.** In Dropped Anchor, show the first hint, snap her, and let the
   lure go at (562, 135), 8 units from its outline. It doesn't snap, since the shard starts on the
   outlined lure. The ticket has no such exception, though a layout has to stay legal. Should the page
   point out what's in the way?
3. **Her rod doesn't always keep its bend when she snaps,** though the ticket says that it does. In Four
   Corners, with the pieces on their outlines, drag her from (600, 300, 351) to (665, 652). The links lie
   at 290, 335 and 35 degrees before, at 271, 61 and 61 there, and at 264, 63 and 61 once she has snapped.
   The other choice is to refuse the snap.
4. **Two tabs on one scene overwrite each other's layout, with no warning.** Open Dropped Anchor in both.
   Move her and the anchor in the first, move the shard in the second, and reload the first. Its two
   moves are gone. Wins aren't affected.
5. **Starting over can't be undone after a reload.** Backspace does it without asking, and saves at once.
6. **A drag that ends exactly where it began doesn't snap.** With the anchor at (920, 541, 330) and its
   hint showing, drag it away and back to that point. It stays, as it would after a click.
