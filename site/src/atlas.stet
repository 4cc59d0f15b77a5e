// The landforms that the game is played in.
//
// At each fork the two floors differ by 15 m. So one ridge is enough to turn the ice, and since a
// boulder adds 10 m, the two routes are never level.
import ./landform { Landform, Reach }

// One glacier, and one fork.
pub const two_arms = Landform {
  reaches: [
    Reach("High Dale", 7, (110, 260), (490, 350), bend: 34, feeds: [1, 2]),
    Reach("Larch Arm", 8, (550, 305), (965, 150), bend: -28, floor: 25),
    Reach("Alder Arm", 8, (548, 402), (965, 545), bend: 30, floor: 10),
  ],
}

// An early fork, with a long way down each side.
pub const side_door = Landform {
  reaches: [
    Reach("Crow Corrie", 5, (115, 135), (345, 255), bend: 18, feeds: [1, 2]),
    Reach("Long Combe", 10, (412, 232), (975, 270), bend: -62, floor: 20),
    Reach("Fern Gill", 9, (378, 320), (835, 565), bend: 58, floor: 35),
  ],
}

// Two glaciers that become one.
pub const meeting = Landform {
  reaches: [
    Reach("Hare Corrie", 6, (115, 135), (390, 290), bend: -30, feeds: [2]),
    Reach("Stag Corrie", 5, (170, 555), (388, 395), bend: 24, feeds: [2]),
    Reach("Broad Strath", 9, (448, 342), (975, 390), bend: -46),
  ],
}

// Two glaciers that meet, and part again.
pub const crossing = Landform {
  reaches: [
    Reach("Owl Corrie", 4, (115, 160), (283, 285), bend: -14, feeds: [2]),
    Reach("Wren Corrie", 4, (120, 525), (283, 392), bend: 14, feeds: [2]),
    Reach("The Narrows", 5, (340, 338), (605, 342), bend: 14, feeds: [3, 4]),
    Reach("Birch Arm", 6, (663, 296), (965, 145), bend: -22, floor: 15),
    Reach("Rowan Arm", 6, (663, 392), (965, 545), bend: 22, floor: 30),
  ],
}

// A fork, and another below it.
pub const trident = Landform {
  reaches: [
    Reach("Raven Dale", 6, (100, 440), (405, 325), bend: -26, feeds: [1, 2]),
    Reach("Pine Arm", 8, (452, 270), (890, 120), bend: -36, floor: 35),
    Reach("The Neck", 3, (470, 366), (600, 398), bend: 6, floor: 20, feeds: [3, 4]),
    Reach("Hazel Arm", 6, (665, 365), (990, 345), bend: -20, floor: 25),
    Reach("Willow Arm", 5, (645, 455), (880, 580), bend: 22, floor: 10),
  ],
}

// Two glaciers that never meet, under the same sky.
pub const twins = Landform {
  reaches: [
    Reach("Elder Dale", 7, (105, 150), (490, 215), bend: 26, feeds: [1, 2]),
    Reach("Thorn Arm", 7, (550, 172), (940, 110), bend: -16, floor: 10),
    Reach("Holly Arm", 7, (552, 260), (950, 345), bend: 22, floor: 25),
    Reach("Younger Dale", 13, (120, 470), (890, 575), bend: 30),
  ],
}

// Two ways round a mountain, of different lengths.
pub const island = Landform {
  reaches: [
    Reach("Eagle Dale", 5, (90, 300), (345, 325), bend: 20, feeds: [1, 2]),
    Reach("Short Cut", 5, (398, 270), (655, 270), bend: -44, floor: 25, feeds: [3]),
    Reach("Long Way", 7, (372, 392), (680, 392), bend: 118, floor: 10, feeds: [3]),
    Reach("Lowdale", 5, (712, 322), (985, 335), bend: -22),
  ],
}

// A pass, through which one glacier can spill into another.
pub const capture = Landform {
  reaches: [
    Reach("Ibex Corrie", 6, (100, 140), (420, 190), bend: 24, feeds: [1, 2]),
    Reach("Sunny Side", 8, (485, 158), (950, 160), bend: -30, floor: 10),
    Reach("The Pass", 3, (462, 248), (530, 362), bend: -8, floor: 25, feeds: [4]),
    Reach("Marmot Corrie", 7, (120, 520), (500, 452), bend: 24, feeds: [4]),
    Reach("Shady Side", 7, (568, 420), (960, 535), bend: -28),
  ],
}

pub const landforms: List<Landform> = [
  two_arms,
  side_door,
  meeting,
  crossing,
  trident,
  twins,
  island,
  capture,
]
