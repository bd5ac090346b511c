# Hide the Anglerfish

A puzzle of sight lines, on a canvas. An anglerfish has a splendid lure and an alarming face. Arrange
the seabed so that every little fish sees the one and none of the other, and they'll all drift in
together. There are twelve scenes, and below them an endless trench of generated ones.

- **Drag** her, the rocks and the wreckage. Purple coral stays put.
- **Turn** the thing you last touched by its round handles, or with the wheel.
- **Bend** the rod by its lure or its joints.
- **Click a watcher** to see what it sees.
- **Hint** outlines one way to win, a thing at a time.

The darkest water is hidden from everyone, and a red line shows what gave her away. It also plays by
touch or by keyboard, and the help lists the keys. The browser remembers which scenes are won, but
not a half-finished one.

It's written in Stet, whose pages are experimental. It has only been tried in Chromium.

    stet run --watch                  # serves the page
    stet prove --thorough
    stet test --thorough --scripts    # needs Chromium

## The rules

1. A watcher is fooled only when the lure is in clear view and none of her body is.
2. Every alarm comes with an unblocked sight line to the exposed part.
3. A scene is won only when the fooled count equals the number of watchers.

Where the brief was silent, these were decided:

- The rod is too thin to be seen, and the lure is the point at the center of its bulb. Watchers look
  in every direction, and don't block each other. A line that grazes a rock is blocked.
- Watchers hold their places until the scene is won, which isn't until the player lets go.
- Everything is solid and stays in the sea. Her body and the pieces stay outside a ring round each watcher.

## What's proved

Sight is worked out in whole numbers and exact fractions, with no sampling, so a gap far thinner than
a pixel still gives her away. For any outline, walls, lure and eyes:

- A watcher is fooled exactly when the scenery leaves the lure in view and hides every point of her outline.
- It's alarmed exactly when some point of her outline isn't hidden. The alarm's line then ends on the
  part that it names, and no scenery blocks it.
- The count is the number of fooled watchers. A scene is won exactly when that's all of them and
  nothing is being dragged.
- "Blocked" means that the line from the eye touches a wall, unless that wall is exactly edge-on.
- No pull or turn moves a watcher or a reef, or adds or removes a piece.
- Recording a win adds that scene to those won, and changes no others.

The proofs say nothing about a call that panics or never ends. Two more rules are checked on every
call: a move that would leave an illegal layout is refused, and a trench scene is only offered if its
answer wins and nobody starts out fooled.

## What's only tested

- Turning positions and angles into outlines, and deciding what overlaps.
- That a sight line doesn't pass through her own body. Verdicts on real scenes are compared with a
  plain floating-point model.
- That following the hints wins each of the twelve scenes and the first twelve of the trench, and that
  the search for a trench scene ends, for the first thirty.
- The page itself: dragging, keys, undo, saving, the words that it shows, and sample pixels of its
  wedges, lines and views. Nothing checks how it sounds.

## The code

In site/src, rules/ has the geometry and the verdicts: read spans, sight and verdict, in that order.
game/ has the scenes and the course of a game, and draw/ paints the canvas. None of those has a var or
a view. session.stet holds the state, and the files beside it are the views and handlers.

It uses Stet's look, icons, dialog, tooltips, shortcuts and undo. It leaves extra/gestures and
extra/zoomable, which pan and zoom a whole picture, since here the pointer moves one piece at a time.
