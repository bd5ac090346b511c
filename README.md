# Hide the Anglerfish

This is a puzzle of sight lines that you play in a browser. An anglerfish has a splendid lure and an
alarming face. Arrange the seabed so that every little fish that's watching sees the lure and none of
her, and they all drift in together. There are eighteen scenes, and then an endless trench of
generated ones.

## Your first win

With Stet installed, run this command in the project's folder.

    stet run

1. Open http://127.0.0.1:8080. The scene is First Light, and it says "Pip sees her teeth!"
2. Press **Hint** and then **Next hint**. A green outline of the gray slab appears in front of her.
3. Drag the slab onto that outline. The count changes to "1 of 1 fooled".
4. Let go. Pip drifts in, and a few seconds later a card says "Dinner is served".

## How to play

- **Drag** her, the rocks and the wreckage. Purple coral stays put.
- **Turn** the thing that you last touched by its round handles, or with the wheel.
- **Bend** the rod by its lure or its joints.
- **Hop** a thing over an obstacle by dragging it across, or with Ctrl or ⌘ and an arrow.
- **Click or tap a watcher** to see what it sees. A banner names it, at the top or the bottom,
  whichever is further from it.
- **Hold a swimmer** in its view by dragging it along its route, with the slider, or with A and D. It
  swims on when you leave its view. With reduced motion, swimmers rest until they're moved.
- **Hint** outlines one way to win, a thing at a time.

The darkest water is hidden from everyone, wherever they swim. A red line shows what gave her away,
and a watcher that sees neither her nor the light has a faint line to what blocks the light. A route
has red rungs where it sees her, dots where it misses the light, and gold where it's fine.

You can also play by touch or by keyboard, and the help lists the keys. A key that types a Latin
letter goes by that letter. One that types a letter or a vowel sign of another script acts as the key
in its place on a US keyboard, with or without Shift.

## The rules, and how far each is proved

A proof covers every input, but says nothing about what's drawn, or about a call that panics or never
ends. Whatever isn't called proved here, including all of "How to play", is at most tested.

### Who is fooled

A watcher stays still, or is a *swimmer*, which glides to and fro along a straight route. It looks in
every direction from all of its *spots* at once, which are the points of its route, rounded to whole
units. The lure is the point at the center of its bulb, and the rod is too thin to be seen.

These rules are proved, with no sampling, so a gap far thinner than a pixel still gives her away.

- A watcher is fooled exactly when every one of its spots has the lure in clear view, and none of her.
- It's alarmed exactly when some spot can see some part of her. The alarm comes with a sight line
  from such a spot to the exposed part, and no scenery blocks it. Nor does the rest of her, provided
  that her outline is closed and never crosses itself.
- Each spot is rightly marked as seeing her, missing the light or fine.
- The count is the number of fooled watchers. A scene is won exactly when that's all of them and
  nothing is being dragged, so a drag wins when it's let go, and a key or the wheel wins at once.
- Every edge of every piece blocks a line that so much as grazes it, unless it's seen exactly edge-on.
  Watchers don't block each other. Her outline and each piece's are closed loops through their corners.
- Both ends of a route are spots, and the spots follow all of it to within half a unit, across and down.
- A verdict depends on the layout alone, so waiting or holding a swimmer never changes it.

It's only tested that corners and the lure are put in the right places, that her parts are rightly
labeled, and that her outline never crosses itself, at any of 360 angles. So are these two rules. A
swimmer's red line starts from a ring in the middle of the longest stretch that sees her. A watcher
that's neither fooled nor alarmed "loses sight of the light", or "can't see the light" if no spot can.

### Moving things

A layout is *legal* when she and the pieces that move are in the sea, overlap nothing, and keep a
ring's distance from each watcher's whole route. The rod can't touch the scenery. It may cross her and
the rings, but its joints stay outside her and in the sea. Coral may overlap and leave the sea, but
never lies on a route. Every move is checked against that, and the check itself is only tested.

These rules are proved, for any run of moves, snaps, undos, redos and starts over.

- The layout always passes that check. No route or coral moves, and no piece comes, goes or changes kind.
- A single pull or turn moves nothing else, apart from the rod.
- A canceled drag puts everything back.
- Once a scene is won, nothing in it moves until it's begun again.
- The code that shows a hint, or swims or holds a swimmer, never makes a move or changes the scene.

It's only tested that things go where they're moved, that nothing else on the page moves them, and
that undo and redo bring back the right layout. A thing that's turned against something may push
itself off. Turning back doesn't return it, but undo does.

### Snapping onto a hint

These rules are proved, for a drag that's let go.

- The thing lands exactly on its own showing outline, or stays exactly where it is. Nothing else
  moves, apart from the rod.
- A drag that wins where it's let go stays there and wins. A click never snaps, and nor does a drag
  that ends with everything as it began.
- Otherwise she or a piece snaps from at most 15 units and 10 degrees away. The rod snaps separately,
  once she's exactly on her outline, when the lure or a joint is let go with the lure at most 15
  units from its own.
- When she or a piece snaps, the rod keeps the bend that it had before the drag, or failing that, the
  one that it was let go with. If neither is legal, it tries giving way, as it does in any move.
- If the result wouldn't be legal, as when something else lies on the outline, the thing stays put.
- The code that moves a thing by pointer, key or wheel never calls the code that snaps.

It's only tested that the page knows which hints are showing, that it snaps in no other way, and that
a rod that gives way gets clear. So are these rules. A drag and its snap are one step to undo, and the
snapped layout is saved and can win. An outline is solid while its thing lies exactly on it, and is
otherwise dashed, and the rod has its own. Red marks show over her solid outline, and a chosen piece
loses its white edge near its own.

### Scenes

It's proved that every trench scene has a swimmer from 2,000 m down, and at least two from 3,000 m.

Some rules are checked on every call. A route is 100 to 400 units long. A scene starts legally and
unwon, and a step to undo belongs to it. A trench scene is only offered if its answer wins and nobody
starts out fooled.

It's only tested that a trench scene gets found, and that following the hints wins, in the eighteen
scenes and down to 4,900 m. In the eighteen, copying them to within 5 units and 3 degrees is enough. A
piece may have to be put aside first, and the rod may have to be led by its joints.

### What's saved

The browser remembers which scenes are won, and how each half-finished one was left. These rules are
proved.

- Saving a win marks only that scene, and only if it really was won.
- Saving a layout keeps how things lay when the player last let go, or forgets it once the scene is
  won. It changes no other scene's layout.
- Coming back to a scene accepts any unwon layout that play could have left, and never begins won.
- The page saves only through the four functions that record a win, a layout, the current scene and
  muting. The compiler checks this one.

A saved layout is checked on every load, and is ignored if it's illegal, won or of another puzzle.

It's only tested that the page saves every move and win and reads them back, and that old saves stay
with the same scenes and depths. A half-finished layout is dropped only if its puzzle has changed, as
those from 2,000 m down did when swimmers were added. A scene's saved number never changes, so scenes
13 to 18 are saved as 4,000,000,000 and up, and the trench starts at 12.

### The page

In any window of at least 320 by 256, the advice and each verdict can be read whole, every button can
be reached, and the whole sea can be in view at once. A small window scrolls to them.

The page is only tested. The tests try fifty sizes of window, ten keyboards and taps on three emulated
phones, and read pixels back to check the drawing. Nothing checks the sound, or how her jaws and the
bones look. The speed, and that no verdict is too tall for its box, were only checked by hand.

## Limits

- A key that types punctuation does nothing, on any keyboard. So Q does nothing on a Greek one, and on
  a Hebrew one W does nothing and Q needs Shift.
- A reload forgets the steps to undo, so a start over can't be undone after one.
- Of two tabs on one scene, the last to move replaces the other's layout.
- Wins that are read from the browser's storage are taken on trust.
- When a snap is blocked, the page doesn't say why.
- The banner is clear of its watcher's whole route at 390 by 844, 360 by 640, 844 by 390 and 1,280 by
  800, but may cover part of it in a smaller window.
- Seen from above, a swimmer's red marks on her are just those from its two ends and its ringed spot.
- Stet's pages are experimental, and this one has only been tried in Chromium.

## Working on it

Run both of these before you commit. The tests need Chromium and Python.

    stet prove --thorough
    stet test --thorough --scripts

The code is in site/src, and only the files at its top have vars or views.

- **rules/** has the geometry and the verdicts. Read spans, sight, verdict, watcher and survey, in that
  order. near_side is all proof. moves and snap say where a thing ends up.
- **game/** has the scenes, their numbering and the course of a game, and **draw/** paints the canvas.
- **The page's state** is in attempt, hints, viewer, swimmers, feasting and saves, and session resets
  it for a new scene. sea takes the pointer, keys takes the keyboard, and frames runs the frame loop.
- **The tests** open and play the page through player.tests, read it through draw/pixels.tests, and
  name their scenes from game/atlas.tests. rules/plain.tests is the slow model that they compare with.

The page uses Stet's look, icons, dialog, tooltips, shortcuts and undo. It leaves extra/gestures and
extra/zoomable, which pan and zoom a whole picture, since here the pointer moves one piece at a time.
A swimmer's slider is the browser's own.
