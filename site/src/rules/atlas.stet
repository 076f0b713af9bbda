// The eight mountains, from easy to hard.
//
// The shapes came from a random search. The postcards were then chosen from what's true of each
// answer, so that fewer and fewer stacks would make them all true by luck.
import ./postcard { Postcard }
import ./puzzle { Puzzle, building, cut }
import ./mountain { Place, valley_place }
import ./grid { Point, Pose }

pub const puzzles: List<Puzzle> = [
  molehill,
  cowbell_hill,
  sleeping_marmot,
  two_sisters,
  corkscrew_peak,
  echo_pass,
  cloven_horn,
  old_king,
]

pub const molehill = Puzzle {
  title: "The Molehill",
  layers: [
    cut(
      "Valley floor",
      [457, 485, 460, 468, 460, 448, 441, 463, 497, 475, 421, 454],
      [building(:red_hut, -190, -192)],
    ),
    cut(
      "Meadow",
      [219, 209, 301, 352, 311, 282, 281, 269, 248, 301, 345, 320],
      [building(:tower, -36, -63), building(:blue_hut, 313, -226)],
    ),
    cut("Summit", [123, 128, 131, 140, 140, 126, 111, 119, 137, 148, 140, 125], []),
  ],
  postcards: [
    Postcard {
      viewer: :red_hut,
      sees: [:tower, :cloud],
      misses: [:blue_hut],
      message: "Made it by teatime! Two blisters, one goat, no regrets.",
      sender: "Ada",
    },
  ],
  answer: [
    valley_place,
    Place { support: 0, level: 1, pose: Pose { at: Point(80, 0), turn: 1 } },
    Place { support: 1, level: 2, pose: Pose { at: Point(-80, 40), turn: 1 } },
  ],
  headroom: 532,
}

pub const cowbell_hill = Puzzle {
  title: "Cowbell Hill",
  layers: [
    cut(
      "Valley floor",
      [566, 574, 541, 476, 507, 550, 566, 541, 548, 499, 488, 505],
      [building(:blue_hut, -178, -184)],
    ),
    cut(
      "Meadow",
      [408, 350, 331, 309, 336, 416, 450, 348, 290, 299, 391, 421],
      [building(:red_hut, 291, 47)],
    ),
    cut(
      "Pasture",
      [221, 215, 212, 180, 183, 266, 297, 254, 160, 158, 232, 274],
      [building(:tower, -15, 133)],
    ),
    cut("Summit", [97, 83, 91, 114, 126, 100, 87, 93, 105, 119, 112, 113], []),
  ],
  postcards: [
    Postcard {
      viewer: :red_hut,
      misses: [:tower, :blue_hut],
      message: "They promised a room with a view. It's a view of a rock.",
      sender: "Uncle Otto",
    },
    Postcard {
      viewer: :blue_hut,
      sees: [:tower, :cloud],
      message: "Breakfast on the roof. Poor Otto booked the other hut.",
      sender: "Greta",
    },
  ],
  answer: [
    valley_place,
    Place { support: 0, level: 1, pose: Pose { at: Point(80, -40), turn: 5 } },
    Place { support: 1, level: 2, pose: Pose { at: Point(160, -160), turn: 1 } },
    Place { support: 2, level: 3, pose: Pose { at: Point(200, -160), turn: 5 } },
  ],
  headroom: 670,
}

pub const sleeping_marmot = Puzzle {
  title: "The Sleeping Marmot",
  layers: [
    cut(
      "Valley floor",
      [540, 512, 575, 560, 482, 482, 570, 592, 558, 516, 527, 529],
      [building(:yellow_hut, 418, -253)],
    ),
    cut(
      "Meadow",
      [347, 377, 337, 367, 424, 447, 367, 282, 370, 416, 395, 350],
      [building(:red_hut, 260, -348), building(:pine, -376, 104)],
    ),
    cut(
      "Pasture",
      [274, 264, 242, 231, 224, 234, 243, 273, 251, 203, 213, 224],
      [building(:blue_hut, -29, -141)],
    ),
    cut("Summit", [103, 130, 117, 124, 124, 115, 110, 113, 122, 134, 116, 93], []),
  ],
  postcards: [
    Postcard {
      viewer: :yellow_hut,
      sees: [:cloud],
      misses: [:red_hut, :pine],
      message: "Sketched all morning, until a marmot took my eraser.",
      sender: "Ines",
    },
    Postcard {
      viewer: :pine,
      sees: [:blue_hut],
      misses: [:red_hut],
      message: "Climbed a tree to find the path. Please send a ladder.",
      sender: "Felix",
    },
  ],
  answer: [
    valley_place,
    Place { support: 0, level: 1, pose: Pose { at: Point(-120, 0), turn: 5 } },
    Place { support: 1, level: 2, pose: Pose { at: Point(-120, 0), turn: 3 } },
    Place { support: 2, level: 3, pose: Pose { at: Point(-40, -40), turn: 5 } },
  ],
  headroom: 667,
}

pub const two_sisters = Puzzle {
  title: "The Two Sisters",
  layers: [
    cut(
      "Valley floor",
      [624, 602, 550, 561, 531, 546, 612, 614, 561, 538, 521, 630],
      [building(:blue_hut, 56, -459)],
    ),
    cut(
      "Saddle",
      [475, 425, 400, 435, 468, 477, 419, 382, 442, 468, 509, 436],
      [building(:red_hut, -480, 228), building(:tower, 374, -67)],
    ),
    cut("Big sister", [185, 240, 200, 171, 191, 176, 178, 186, 235, 205, 164, 145], []),
    cut(
      "Little sister",
      [159, 158, 138, 111, 114, 121, 147, 161, 149, 96, 91, 135],
      [building(:pine, 50, 59)],
    ),
    cut("Bonnet", [99, 96, 73, 82, 98, 112, 92, 83, 79, 93, 85, 87], []),
  ],
  postcards: [
    Postcard {
      viewer: :blue_hut,
      sees: [:red_hut, :tower, :cloud],
      misses: [:pine],
      message: "Two tops, side by side on one saddle. We climbed neither.",
      sender: "Mo and Jo",
    },
    Postcard {
      viewer: :red_hut,
      sees: [:pine],
      misses: [:tower],
      message: "The warden yodels at six. Nobody asked him to.",
      sender: "Priya",
    },
  ],
  answer: [
    valley_place,
    Place { support: 0, level: 1, pose: Pose { at: Point(40, 80), turn: 0 } },
    Place { support: 1, level: 2, pose: Pose { at: Point(40, 40), turn: 2 } },
    Place { support: 1, level: 2, pose: Pose { at: Point(-160, 400), turn: 5 } },
    Place { support: 2, level: 3, pose: Pose { at: Point(80, 40), turn: 1 } },
  ],
  headroom: 769,
}

pub const corkscrew_peak = Puzzle {
  title: "Corkscrew Peak",
  layers: [
    cut(
      "Valley floor",
      [553, 587, 627, 636, 579, 518, 575, 585, 627, 609, 608, 565],
      [building(:pine, -399, 566)],
    ),
    cut(
      "Meadow",
      [384, 445, 515, 481, 414, 438, 379, 426, 489, 532, 520, 381],
      [building(:red_hut, 284, -493), building(:tower, 340, -283)],
    ),
    cut(
      "Pasture",
      [234, 304, 310, 318, 293, 337, 330, 297, 228, 289, 374, 326],
      [building(:blue_hut, -140, -111)],
    ),
    cut(
      "Scree",
      [164, 193, 225, 212, 171, 175, 186, 173, 194, 224, 201, 154],
      [building(:yellow_hut, 124, -128)],
    ),
    cut("Summit", [66, 74, 102, 99, 96, 96, 100, 81, 67, 104, 126, 100], []),
  ],
  postcards: [
    Postcard {
      viewer: :pine,
      sees: [:tower],
      misses: [:red_hut, :blue_hut],
      message: "Third time past this tree. The path may be a spiral.",
      sender: "Felix",
    },
    Postcard {
      viewer: :yellow_hut,
      sees: [:tower],
      misses: [:red_hut],
      message: "Cheese for every meal. I am never coming home.",
      sender: "Tomás",
    },
    Postcard {
      viewer: :blue_hut,
      sees: [:cloud],
      misses: [:red_hut],
      message: "Not a neighbor in sight. Bliss. Don't visit.",
      sender: "Aunt Hedy",
    },
  ],
  answer: [
    valley_place,
    Place { support: 0, level: 1, pose: Pose { at: Point(0, -80), turn: 1 } },
    Place { support: 1, level: 2, pose: Pose { at: Point(0, -160), turn: 0 } },
    Place { support: 2, level: 3, pose: Pose { at: Point(-40, -80), turn: 3 } },
    Place { support: 3, level: 4, pose: Pose { at: Point(0, -120), turn: 3 } },
  ],
  headroom: 769,
}

pub const echo_pass = Puzzle {
  title: "Echo Pass",
  layers: [
    cut(
      "Valley floor",
      [566, 605, 692, 637, 597, 571, 661, 661, 604, 610, 628, 612],
      [building(:red_hut, 325, -116), building(:tower, -387, -129)],
    ),
    cut(
      "Great fell",
      [307, 338, 281, 235, 272, 347, 335, 279, 247, 256, 288, 297],
      [building(:blue_hut, -325, 100)],
    ),
    cut(
      "Little fell",
      [237, 208, 195, 203, 204, 208, 249, 230, 200, 167, 201, 252],
      [building(:yellow_hut, -6, -113)],
    ),
    cut(
      "Shoulder",
      [151, 175, 196, 185, 166, 152, 162, 149, 207, 219, 169, 132],
      [building(:pine, -53, 155)],
    ),
    cut("Knoll", [120, 120, 102, 88, 105, 100, 103, 112, 123, 98, 92, 106], []),
    cut("Summit", [63, 69, 92, 81, 61, 59, 78, 92, 80, 75, 75, 65], []),
  ],
  postcards: [
    Postcard {
      viewer: :red_hut,
      sees: [:tower, :yellow_hut, :pine, :cloud],
      message: "Two separate fells rise from this valley. What a porch!",
      sender: "Ada",
    },
    Postcard {
      viewer: :blue_hut,
      misses: [:tower, :yellow_hut, :pine],
      message: "Shouted hello. Heard it back five times. Met nobody.",
      sender: "Uncle Otto",
    },
    Postcard {
      viewer: :yellow_hut,
      sees: [:pine],
      message: "My hat blew clean across the pass. I'm keeping an eye on it.",
      sender: "Yuki",
    },
  ],
  answer: [
    valley_place,
    Place { support: 0, level: 1, pose: Pose { at: Point(-120, 320), turn: 4 } },
    Place { support: 0, level: 1, pose: Pose { at: Point(80, -320), turn: 3 } },
    Place { support: 1, level: 2, pose: Pose { at: Point(-80, 200), turn: 2 } },
    Place { support: 2, level: 2, pose: Pose { at: Point(40, -320), turn: 4 } },
    Place { support: 3, level: 3, pose: Pose { at: Point(-120, 240), turn: 3 } },
  ],
  headroom: 818,
}

pub const cloven_horn = Puzzle {
  title: "The Cloven Horn",
  layers: [
    cut(
      "Valley floor",
      [608, 577, 594, 673, 701, 646, 600, 638, 625, 614, 705, 684],
      [building(:tower, 389, -641)],
    ),
    cut(
      "Meadow",
      [547, 500, 413, 413, 600, 634, 510, 371, 529, 583, 503, 513],
      [building(:yellow_hut, -463, 481)],
    ),
    cut(
      "Plateau",
      [284, 364, 413, 393, 366, 376, 386, 363, 348, 408, 434, 348],
      [building(:red_hut, 242, -58), building(:pine, -136, 308)],
    ),
    cut("Great horn", [152, 177, 194, 146, 130, 158, 184, 184, 170, 172, 162, 154], []),
    cut(
      "Little horn",
      [139, 105, 102, 114, 115, 92, 115, 145, 107, 72, 90, 131],
      [building(:blue_hut, -60, -26)],
    ),
    cut("Summit", [89, 65, 51, 75, 84, 80, 87, 80, 59, 59, 77, 97], []),
  ],
  postcards: [
    Postcard {
      viewer: :tower,
      sees: [:yellow_hut, :blue_hut],
      misses: [:red_hut, :pine],
      message: "A hundred and twelve steps up, and the telescope wants coins.",
      sender: "Priya",
    },
    Postcard {
      viewer: :yellow_hut,
      misses: [:red_hut, :blue_hut, :cloud],
      message: "We're tucked so far under the cliff that the sun comes at noon.",
      sender: "Ines",
    },
    Postcard {
      viewer: :red_hut,
      sees: [:blue_hut, :cloud],
      message: "Camped on the plateau, below both horns. Socks froze upright.",
      sender: "Greta",
    },
  ],
  answer: [
    valley_place,
    Place { support: 0, level: 1, pose: Pose { at: Point(0, 40), turn: 3 } },
    Place { support: 1, level: 2, pose: Pose { at: Point(0, 40), turn: 1 } },
    Place { support: 2, level: 3, pose: Pose { at: Point(-80, 0), turn: 4 } },
    Place { support: 2, level: 3, pose: Pose { at: Point(280, -160), turn: 4 } },
    Place { support: 3, level: 4, pose: Pose { at: Point(-40, -40), turn: 2 } },
  ],
  headroom: 885,
}

pub const old_king = Puzzle {
  title: "The Old King",
  layers: [
    cut(
      "Valley floor",
      [724, 760, 687, 667, 694, 682, 691, 692, 730, 660, 622, 635],
      [building(:pine, -194, -444)],
    ),
    cut(
      "High moor",
      [481, 426, 547, 630, 622, 491, 492, 517, 571, 532, 560, 560],
      [building(:tower, -136, -374)],
    ),
    cut(
      "Throne",
      [274, 253, 251, 206, 214, 296, 294, 246, 190, 221, 298, 283],
      [building(:blue_hut, -246, 106)],
    ),
    cut(
      "Footstool",
      [173, 206, 209, 187, 164, 151, 159, 206, 231, 211, 129, 139],
      [building(:yellow_hut, -29, -109)],
    ),
    cut(
      "King",
      [192, 181, 145, 142, 160, 186, 186, 166, 155, 159, 161, 160],
      [building(:red_hut, 51, -92)],
    ),
    cut("Jester", [102, 85, 71, 62, 76, 106, 112, 77, 58, 73, 83, 103], []),
    cut("Crown", [55, 64, 79, 82, 76, 52, 61, 74, 81, 73, 76, 62], []),
  ],
  postcards: [
    Postcard {
      viewer: :pine,
      sees: [:tower, :cloud],
      misses: [:blue_hut, :red_hut],
      message: "Last tree before the climb. I know better by now, but still.",
      sender: "Felix",
    },
    Postcard {
      viewer: :tower,
      sees: [:yellow_hut, :red_hut],
      misses: [:blue_hut],
      message: "Rang the bell for everyone we've met along the way.",
      sender: "Mo and Jo",
    },
    Postcard {
      viewer: :blue_hut,
      sees: [:cloud],
      misses: [:yellow_hut, :red_hut],
      message: "At last, a room with a view. Of one cloud. I love it.",
      sender: "Uncle Otto",
    },
  ],
  answer: [
    valley_place,
    Place { support: 0, level: 1, pose: Pose { at: Point(120, 40), turn: 2 } },
    Place { support: 1, level: 2, pose: Pose { at: Point(120, 200), turn: 0 } },
    Place { support: 1, level: 2, pose: Pose { at: Point(-160, -80), turn: 0 } },
    Place { support: 2, level: 3, pose: Pose { at: Point(160, 200), turn: 1 } },
    Place { support: 3, level: 3, pose: Pose { at: Point(-120, -40), turn: 4 } },
    Place { support: 4, level: 4, pose: Pose { at: Point(120, 280), turn: 5 } },
  ],
  headroom: 853,
}
