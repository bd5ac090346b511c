# Hide the Anglerfish

A puzzle of sight lines, on a canvas. An anglerfish has a splendid lure and an alarming face. Arrange
the seabed so that every little fish sees the one and none of the other, and they'll all drift in
together. There are eighteen scenes, and below them an endless trench of generated ones.

- **Drag** her, the rocks and the wreckage. Purple coral stays put.
- **Turn** the thing you last touched by its round handles, or with the wheel.
- **Bend** the rod by its lure or its joints.
- **Hop** a thing over an obstacle by dragging it across, or with Ctrl or ⌘ and an arrow.
- **Click a watcher** to see what it sees. A tap does just the same.
- **Hold a swimmer** while you see as it does: drag it along its route, use the slider, or press A or D.
  It swims on when you leave its view. With reduced motion, swimmers rest until they're moved.
- **Hint** outlines one way to win, a thing at a time. Let go of a thing near its outline, and it snaps on,
  unless it already wins.

The darkest water is hidden from everyone, from every spot of every route. A red line shows what gave
her away, and a watcher that sees none of her but misses the light has a faint line to what blocks it.
In a watcher's view, the banner goes at the top or the bottom, whichever is further from that watcher.
A route has red rungs where it sees her, dots where it misses the light, and gold where it's fine.

It also plays by touch or by keyboard, and the help lists the keys. A key that types a Latin letter goes
by that letter, wherever it is. One that types a letter or a vowel sign of another script acts as the key
in its place on a US keyboard, with or without Shift.

In any window of at least 320 by 256, the advice and each verdict can be read whole, every button can be
reached, and the whole sea can be in view at once. A small window scrolls to them.

The browser remembers which scenes are won, and how each half-finished one was left. A reload forgets
the steps to undo, so a start over can't be undone after one. Of two tabs on one scene, the last to move
replaces the other's layout.

It's written in Stet, whose pages are experimental. It has only been tried in Chromium.

    stet run --watch                  # serves the page
    stet prove --thorough
    stet test --thorough --scripts    # needs Chromium and Python

## Limits

A key that types punctuation does nothing, on any keyboard. So the key in Q's place does nothing on a
Greek keyboard, and on a Hebrew one the keys in the places of Q and W do nothing without Shift.

## The rules

1. A watcher is fooled only when the lure is in clear view and none of her body is.
2. Every alarm comes with an unblocked sight line to the exposed part.
3. A scene is won only when the fooled count equals the number of watchers.

A watcher holds still, or is a *swimmer*, which glides to and fro along a straight route of 100 to 400
units. A swimmer is judged from all of its *spots* at once: every point of its route, ends included,
rounded to whole units. Waiting, or holding a swimmer, never changes a verdict or a win.

- It's alarmed if any spot shows any part of her. Its red line starts from the middle of the longest
  stretch that does, which is ringed.
- Otherwise it's fooled if every spot has the lure in clear view.
- Otherwise it "loses sight of the light", or "can't see the light" if no spot does.

And in detail:

- The rod is too thin to be seen, and the lure is the point at the center of its bulb. Watchers look
  in every direction, and don't block each other. A line that grazes a rock is blocked.
- A drag doesn't win until it's let go, but each step by key or wheel counts at once.
- A thing that's turned against something may push itself off. Turning back doesn't return it, but undo does.
- A layout is *legal* when she and the pieces that move are in the sea, overlap nothing, and keep a
  ring's distance from each watcher's whole route. The rod can't touch the scenery. It may cross her
  and the rings, but its joints stay outside her and in the sea. Coral may overlap and leave the sea,
  but never lies on a route.
- From 2,000 m down each trench scene has a swimmer, and from 3,000 m two.
- Saved progress stays with the same scenes and depths. A half-finished layout is dropped only if its
  puzzle has changed, as those from 2,000 m down did when swimmers were added. A scene's saved number
  never changes, so scenes 13 to 18 are saved as 4,000,000,000 and up, and the trench still starts at 12.

Snapping onto a hint:

- A thing that's let go either lands exactly on its own showing outline, or stays exactly where it was
  let go. With no hint showing, nothing snaps.
- A drag that wins where it's let go stays exactly there and wins, whether it's of her, a piece or the rod.
- She or a piece snaps from at most 15 units and 10 degrees away. The rod snaps separately, once she's
  exactly on her outline, when the lure or a joint is let go with the lure at most 15 units from its own.
- Only letting go of a drag snaps. Keys, the wheel and showing a hint never do, and nor does a click, or
  a drag that ends with everything as it began.
- A drag and its snap are one step to undo. The snapped layout is the one that's saved, and it can win.
- An outline is solid while its thing lies exactly on it, and otherwise dashed. The rod has its own.
  Red marks show over her solid outline, and a chosen piece loses its white edge near its own.
- A snap never makes a layout illegal. If something else lies on the outline, the thing stays put, and
  the page doesn't say why.
- When she or a piece snaps, the rod keeps the bend that it had before the drag, or failing that, the
  one that it was let go with. If both would touch the scenery, it gives way, as it does in any move.

## What's proved

**The verdicts,** for any outline, walls, lure and eyes. Sight is worked out in whole numbers and exact
fractions, with no sampling, so a gap far thinner than a pixel still gives her away.

- A watcher is fooled exactly when, from every one of its spots, the scenery leaves the lure in view
  and hides every point of her outline. She's then never in the way of the lure herself.
- It's alarmed exactly when some point of her outline isn't hidden from some spot. The alarm's line
  then starts from one of its spots, ends on an edge that's labeled with the part that it names, and
  no scenery blocks it.
- No other part of her blocks that line either, provided that her outline has no loose ends and never
  crosses itself. Her outline is only tested for that, at all 360 angles.
- Every spot of a route is rightly marked as seeing her, missing the light, or fine. Whether any spot
  is fine is right too, which is what tells "loses sight of the light" from "can't see the light".
- Both ends of a route are spots. Every point of the route is within half a unit of a spot, across and
  down, and every spot is that near to a point of the route.
- The count is the number of fooled watchers. A scene is won exactly when that's all of them and
  nothing is being dragged.
- "Blocked" means that the line from the eye touches a wall, unless that wall is exactly edge-on.

**Nothing is left out of a verdict.** Every watcher is judged, on her lure and her whole outline. Every
edge of every piece blocks the view, and nothing else does. Each outline is a closed loop through all of
its corners. Working out where a corner or the lure lies is only tested.

**Play,** over any run of drags, snaps, cancels, nudges, hops, undos, redos and starts over.

- The puzzle stays the same: no post, route or coral moves, and no piece is added, removed or swapped.
- The layout stays legal, because each move is checked. Deciding what's legal is only tested.
- A canceled drag puts everything back.
- Once a scene is won, nothing in it can be moved until it's begun again.
- A verdict depends on the layout alone, and not on the time or on where a swimmer has got to.

**A single move,** whether a pull or a turn, moves nothing else apart from the rod. That a drag or a key
asks for the right move, from the right layout, is only tested.

**Snapping,** when a drag is let go. That the page knows which hints are showing is only tested.

- Letting go either changes nothing, or puts the dragged thing exactly on its own showing outline.
  Nothing else moves, apart from the rod.
- Nothing snaps from beyond 15 units or 10 degrees, or after a drag that changed nothing. The rod only
  snaps while she's exactly on her outline.
- If every watcher is fooled while a thing is held, letting go moves nothing and wins the scene.
- Otherwise, within those limits, the rod snaps whenever that's legal.
- She or a piece does too, whenever that's legal without the rod giving way. The rod keeps its bend from
  before the drag if that fits, and otherwise the bend that it was let go with.

**Stray snaps and moves** are only partly ruled out. The code that moves a thing by pointer, key or wheel
never calls the code that snaps. The code that shows a hint, or swims or holds a swimmer, never calls the
code that makes a move or opens a scene. That the page doesn't snap or move things in some other way is
only tested.

**The trench** has a swimmer in every scene from 2,000 m, and at least two from 3,000 m.

**What's saved.**

- Saving a win marks that scene as won, only if it really was, and changes no other scene's mark. Wins
  that are read from the browser's storage are taken on trust.
- Saving a layout keeps how things lay when the player last let go, or forgets it once the scene is won.
  It changes no other scene's layout.
- Coming back to a scene accepts any unwon layout that play could have left, and never begins with a win.
- That the page does save every move and win, and reads them back, is only tested. Each scene has one
  saved layout, so of two tabs on the same scene, the last to move replaces the other's.
- The compiler checks that the page saves only through the four one-line functions that record a win,
  a layout, the current scene and muting.

The proofs say nothing about a call that panics or never ends, or about what's drawn.

## What's checked on every call

- A scene starts legally and unwon, and a move that would leave an illegal layout is refused.
- A saved layout is ignored unless it's legal, unwon and of this puzzle.
- A route is 100 to 400 units long.
- A step that undo or redo brings back belongs to this scene. No claim can look inside extra/undo.
- A trench scene is only offered if its answer wins and nobody starts out fooled.

## What's only tested

- Turning positions and angles into corners, and that each edge of her is labeled with the right part.
- Deciding what's legal, which includes the distance from a route, and coral on one. That, and the
  verdicts on real scenes, are compared with a plain floating-point model.
- That things go where they're moved, since the claims would allow every move to be refused. The lure
  follows a pull of one unit, and a hop by key lands where a drag would.
- That undo, redo, a reload and a change of scene bring back the right layout. Random runs are compared
  with a plain list of layouts.
- That following the hints wins each of the eighteen scenes, and the trench down to 4,900 m, where a
  piece may have to be put aside first. That the search for a trench scene ends, for those depths.
- That a rod in the way of a snap gives way, and that a drag and its snap are undone and saved as one.
  That copying the hints to within 5 units and 3 degrees wins each of the eighteen scenes, where a thing
  may have to wait for another to leave its outline, and the rod may have to be led by its joints.
- That saves from before the swimmers open at the same scenes and depths, and that the puzzles above
  2,000 m haven't changed.
- That a swimmer passes each of its spots, and can be held at any of them.
- The drawing, by reading pixels back: every red line at the start of all eighteen scenes, and in a few
  scenes, the red marks on her, the faint lines, the routes, each watcher's wedges and view, the darkest
  water, the watchers drifting in together, which hints are solid, and that she and each kind of piece
  fill their outlines to within about three pixels. Seen from above, a swimmer's red marks on her are
  just those from its two ends and its ringed spot.
- The water that a swimmer glimpses between its ends, which is compared with looking from every spot.
- That a tap on each charted watcher does what a click does, on three phones, in Chromium's emulation.
- That the banner is clear of the watcher that it names, and of all of its route, at 390 by 844, 360 by
  640, 844 by 390 and 1,280 by 800. That's tried in each charted scene and six of the trench, and against
  the trench's longest route. In a smaller window, a swimmer's banner may cover part of its route.
- The letter keys on ten keyboards, by test/keyboards.py, since a page test has only a US one.
- That the advice, the verdicts and the sea fit fifty sizes of window, and that the buttons can be
  reached in the smallest. That no verdict is too tall for its box was only checked by hand.
- The rest of the page: dragging, keys, the words that it shows, that they fit a phone, and that a win
  does get saved, even with two tabs open. Nothing checks how it sounds, or how her jaws and the bones
  look. Its speed was only measured by hand.

## The code

In site/src, rules/ has the geometry and the verdicts: read spans, sight, verdict, watcher and survey,
in that order. cover makes a route's hundreds of spots quick to judge. near_side is all proof, of why
her own body never spoils a sight line. moves and snap say where a thing ends up. game/ has the
scenes and the course of a game, and draw/ paints the canvas. None of those has a var or a view.
session.stet holds the state, and the files beside it are the views and handlers.

It uses Stet's look, icons, dialog, tooltips, shortcuts and undo. It leaves extra/gestures and
extra/zoomable, which pan and zoom a whole picture, since here the pointer moves one piece at a time.
A swimmer's slider is the browser's own.
