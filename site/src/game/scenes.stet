// The scenes, in the order that they're played. They say nothing of left or right, since a phone
// shows the sea on its side.
import ../rules/angler { Angler }
import ../rules/geometry { Point }
import ../rules/layout { Layout }
import ../rules/scenery { Piece }
import ../rules/shape { Pose }
import ../rules/watcher { Watcher }
import ./scene { Answer, Scene }

pub const all: List<Scene> = [
  Scene {
    title: "First Light",
    advice: "Pip must see the lure, and none of the hunter. Drag the slab between them, so that its shadow hides just her.",
    start: Layout {
      her: Angler { pose: Pose(330, 400, 0), rod: [275, 300, 350] },
      pieces: [Piece(:slab, 660, 580, 90)],
      watchers: [Watcher(1000, 370)],
    },
    answer: Answer {
      her: Angler { pose: Pose(330, 400, 0), rod: [275, 300, 350] },
      poses: [Pose(540, 400, 90)],
    },
  },
  Scene {
    title: "Broadside",
    advice: "A plank seen end-on hides nothing. Pick it up, then swing its round handle to turn it.",
    start: Layout {
      her: Angler { pose: Pose(300, 380, 0), rod: [275, 300, 350] },
      pieces: [Piece(:plank, 560, 400, 0)],
      watchers: [Watcher(1020, 270), Watcher(1040, 480)],
    },
    answer: Answer {
      her: Angler { pose: Pose(300, 380, 0), rod: [275, 300, 350] },
      poses: [Pose(470, 385, 90)],
    },
  },
  Scene {
    title: "Round the Corner",
    advice: "She's well hidden, but so is the light. Drag the lure to bend her rod.",
    start: Layout {
      her: Angler { pose: Pose(330, 400, 0), rod: [310, 10, 70] },
      pieces: [Piece(:reef, 570, 460, 90)],
      watchers: [Watcher(1000, 300), Watcher(1080, 400), Watcher(990, 500)],
    },
    answer: Answer { her: Angler { pose: Pose(330, 400, 0), rod: [275, 285, 300] }, poses: [] },
  },
  Scene {
    title: "Front and Back",
    advice: "Three watchers and two rocks, so one shadow has to do double duty. Click a watcher to borrow its eyes.",
    start: Layout {
      her: Angler { pose: Pose(600, 380, 0) },
      pieces: [Piece(:shard, 470, 610, 10), Piece(:slab, 720, 120, 170)],
      watchers: [Watcher(130, 330), Watcher(1060, 220), Watcher(1080, 470)],
    },
    answer: Answer {
      her: Angler { pose: Pose(581, 627, 166), rod: [249, 200, 246] },
      poses: [Pose(263, 457, 300), Pose(699, 564, 63)],
    },
  },
  Scene {
    title: "Small Change",
    advice: "A small thing casts a wide shadow when it's close to the eye. She's slimmest seen head-on.",
    start: Layout {
      her: Angler { pose: Pose(620, 400, 180) },
      pieces: [
        Piece(:jar, 380, 600, 340), Piece(:pebble, 820, 590, 20), Piece(:coral, 1150, 670, 0),
        Piece(:reef, 60, 690, 30),
      ],
      watchers: [Watcher(140, 130), Watcher(900, 110), Watcher(1080, 150)],
    },
    answer: Answer {
      her: Angler { pose: Pose(545, 130, 187), rod: [263, 154, 318] },
      poses: [Pose(740, 131, 91), Pose(325, 131, 84)],
    },
  },
  Scene {
    title: "Dropped Anchor",
    advice: "Coral won't budge, but its shadow is free to use.",
    start: Layout {
      her: Angler { pose: Pose(380, 380, 0) },
      pieces: [
        Piece(:anchor, 600, 610, 330), Piece(:shard, 560, 110, 0), Piece(:coral, 850, 240, 20),
      ],
      watchers: [Watcher(130, 220), Watcher(100, 450), Watcher(1080, 130), Watcher(1090, 590)],
    },
    answer: Answer {
      her: Angler { pose: Pose(569, 313, 346), rod: [266, 308, 237] },
      poses: [Pose(911, 529, 324), Pose(455, 315, 274)],
    },
  },
  Scene {
    title: "The Keyhole",
    advice: "Three of them can only look through the gap. Find the place where their views cross.",
    start: Layout {
      her: Angler { pose: Pose(300, 420, 0) },
      pieces: [
        Piece(:boulder, 420, 630, 0), Piece(:jar, 450, 110, 20), Piece(:pebble, 560, 560, 60),
        Piece(:reef, 760, 130, 85), Piece(:reef, 750, 590, 95),
      ],
      watchers: [Watcher(1070, 190), Watcher(1110, 360), Watcher(1060, 540), Watcher(110, 140)],
    },
    answer: Answer {
      her: Angler { pose: Pose(611, 554, 9), rod: [273, 228, 237] },
      poses: [Pose(335, 351, 310), Pose(490, 51, 163), Pose(864, 331, 32)],
    },
  },
  Scene {
    title: "Lean Times",
    advice: "One hull, four mouths to fool. Let the reefs do the rest.",
    start: Layout {
      her: Angler { pose: Pose(600, 390, 180) },
      pieces: [
        Piece(:hull, 600, 620, 0), Piece(:coral, 400, 250, 0), Piece(:coral, 830, 240, 70),
        Piece(:reef, 40, 700, 40), Piece(:reef, 1170, 700, 140),
      ],
      watchers: [Watcher(130, 100), Watcher(1090, 90), Watcher(330, 630), Watcher(880, 640)],
    },
    answer: Answer {
      her: Angler { pose: Pose(583, 318, 200), rod: [295, 290, 293] },
      poses: [Pose(586, 385, 5)],
    },
  },
  Scene {
    title: "Four Corners",
    advice: "There's no corner left to skulk in. The nearer a piece is to her, the more eyes it covers.",
    start: Layout {
      her: Angler { pose: Pose(600, 400, 0) },
      pieces: [
        Piece(:plank, 600, 640, 0), Piece(:slab, 330, 360, 80), Piece(:boulder, 900, 360, 0),
      ],
      watchers: [
        Watcher(90, 90), Watcher(1110, 90), Watcher(90, 630), Watcher(1110, 630), Watcher(600, 70),
      ],
    },
    answer: Answer {
      her: Angler { pose: Pose(671, 650, 351), rod: [263, 226, 359] },
      poses: [Pose(742, 604, 232), Pose(601, 587, 337), Pose(467, 651, 55)],
    },
  },
  Scene {
    title: "The Coral Garden",
    advice: "Few spots can be seen by everyone. Put the lure in one of them, and hide her afterward.",
    start: Layout {
      her: Angler { pose: Pose(200, 400, 0), rod: [275, 300, 350] },
      pieces: [
        Piece(:shard, 620, 660, 0), Piece(:anchor, 1070, 360, 90), Piece(:jar, 400, 70, 10),
        Piece(:coral, 400, 240, 0), Piece(:coral, 810, 230, 130), Piece(:coral, 430, 540, 250),
        Piece(:coral, 830, 510, 40),
      ],
      watchers: [
        Watcher(100, 110), Watcher(620, 70), Watcher(1110, 120), Watcher(1100, 620),
        Watcher(110, 640),
      ],
    },
    answer: Answer {
      her: Angler { pose: Pose(591, 361, 223), rod: [348, 338, 270] },
      poses: [Pose(610, 260, 220), Pose(297, 544, 177), Pose(959, 240, 249)],
    },
  },
  Scene {
    title: "The Wreck of the Marigold",
    advice: "She went down with all hands, and left some useful furniture.",
    start: Layout {
      her: Angler { pose: Pose(620, 380, 180) },
      pieces: [
        Piece(:hull, 380, 520, 25), Piece(:plank, 840, 220, 30), Piece(:anchor, 400, 200, 140),
        Piece(:jar, 830, 530, 300), Piece(:coral, 20, 20, 0), Piece(:coral, 1180, 700, 90),
      ],
      watchers: [
        Watcher(80, 330), Watcher(230, 650), Watcher(650, 660), Watcher(1120, 420),
        Watcher(1080, 80), Watcher(600, 60), Watcher(230, 70),
      ],
    },
    answer: Answer {
      her: Angler { pose: Pose(885, 440, 253), rod: [14, 14, 42] },
      poses: [Pose(804, 418, 98), Pose(983, 475, 84), Pose(799, 574, 51), Pose(991, 233, 219)],
    },
  },
  Scene {
    title: "The Whole School",
    advice: "Eyes nearly all the way round. Find the one quiet side, and make every piece count.",
    start: Layout {
      her: Angler { pose: Pose(600, 380, 0) },
      pieces: [
        Piece(:slab, 350, 230, 140), Piece(:anchor, 850, 220, 35), Piece(:plank, 860, 500, 145),
        Piece(:hull, 370, 510, 30),
      ],
      watchers: [
        Watcher(80, 360), Watcher(190, 90), Watcher(600, 60), Watcher(1010, 90), Watcher(1120, 360),
        Watcher(1060, 620), Watcher(140, 620),
      ],
    },
    answer: Answer {
      her: Angler { pose: Pose(723, 586, 195), rod: [278, 311, 339] },
      poses: [Pose(688, 248, 112), Pose(843, 327, 191), Pose(831, 571, 49), Pose(614, 543, 112)],
    },
  },
  Scene {
    title: "Passing By",
    advice: "Pip swims now, and every spot on the route counts, so there's no use waiting. Turn all of it gold.",
    start: Layout {
      her: Angler { pose: Pose(330, 400, 0), rod: [275, 300, 350] },
      pieces: [Piece(:slab, 660, 580, 90)],
      watchers: [Watcher(1000, 270, to: Point(1000, 470))],
    },
    answer: Answer {
      her: Angler { pose: Pose(330, 400, 0), rod: [275, 300, 350] },
      poses: [Pose(540, 400, 90)],
    },
  },
  Scene {
    title: "Blink",
    advice: "Both ends are fine, but the light blinks out as Pip passes the coral. Take the lure where that shadow never sweeps.",
    start: Layout {
      her: Angler { pose: Pose(220, 500, 0), rod: [280, 295, 330] },
      pieces: [Piece(:slab, 370, 490, 80), Piece(:coral, 790, 370, 0)],
      watchers: [Watcher(1070, 240, to: Point(1070, 500))],
    },
    answer: Answer {
      her: Angler { pose: Pose(344, 195, 341), rod: [335, 341, 347] },
      poses: [Pose(450, 217, 297)],
    },
  },
  Scene {
    title: "Mind the Gap",
    advice: "A guard for each end leaves the middle wide open. Stagger the two pieces close to her, so that their shadows join with no chink.",
    start: Layout {
      her: Angler { pose: Pose(590, 600, 0), rod: [340, 350, 0] },
      pieces: [
        Piece(:boulder, 450, 270, 160), Piece(:jar, 722, 250, 20), Piece(:reef, 80, 330, 70),
        Piece(:reef, 1120, 330, 110),
      ],
      watchers: [Watcher(400, 80, to: Point(790, 80))],
    },
    answer: Answer {
      her: Angler { pose: Pose(1080, 548, 166), rod: [36, 59, 22] },
      poses: [Pose(1005, 420, 117), Pose(971, 515, 126)],
    },
  },
  Scene {
    title: "Down the Lane",
    advice: "One boulder can't cover all that water from the side. But a route seen end-on is no wider than a fish.",
    start: Layout {
      her: Angler { pose: Pose(850, 590, 180) },
      pieces: [
        Piece(:boulder, 300, 150, 20), Piece(:coral, 1130, 650, 40), Piece(:coral, 60, 60, 200),
      ],
      watchers: [Watcher(440, 440, to: Point(790, 270))],
    },
    answer: Answer {
      her: Angler { pose: Pose(107, 591, 171), rod: [262, 231, 240] },
      poses: [Pose(275, 520, 244)],
    },
  },
  Scene {
    title: "Both Banks",
    advice: "A swimmer on each side, and one piece for each. Hold them close to her, and don't let either hide the light from the other fish.",
    start: Layout {
      her: Angler { pose: Pose(600, 380, 0) },
      pieces: [
        Piece(:plank, 420, 600, 10), Piece(:shard, 790, 130, 160), Piece(:reef, 560, 30, 0),
        Piece(:reef, 680, 700, 180),
      ],
      watchers: [Watcher(110, 220, to: Point(150, 500)), Watcher(1100, 480, to: Point(1060, 220))],
    },
    answer: Answer {
      her: Angler { pose: Pose(418, 532, 347), rod: [234, 314, 268] },
      poses: [Pose(325, 474, 124), Pose(518, 504, 74)],
    },
  },
  Scene {
    title: "Rush Hour",
    advice: "Three swim and three hold still. Wall off the routes first, and then stretch those same shadows over the rest.",
    start: Layout {
      her: Angler { pose: Pose(600, 400, 180) },
      pieces: [
        Piece(:hull, 400, 470, 40), Piece(:slab, 820, 480, 130), Piece(:plank, 820, 290, 150),
        Piece(:anchor, 370, 270, 150), Piece(:coral, 20, 20, 0), Piece(:coral, 1185, 30, 70),
      ],
      watchers: [
        Watcher(90, 240, to: Point(110, 480)),
        Watcher(460, 70, to: Point(760, 70)),
        Watcher(1110, 500, to: Point(1090, 260)),
        Watcher(220, 650),
        Watcher(1000, 90),
        Watcher(1010, 650),
      ],
    },
    answer: Answer {
      her: Angler { pose: Pose(483, 569, 237), rod: [0, 3, 304] },
      poses: [Pose(379, 553, 114), Pose(774, 637, 33), Pose(522, 477, 46), Pose(630, 563, 79)],
    },
  },
]
