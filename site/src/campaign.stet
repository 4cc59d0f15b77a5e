// The valleys of the game, in the order that they teach it.
import ./atlas
import ./level { Errand, Level }
import ./uncharted { uncharted_level }

pub const levels: List<Level> = [
  Level {
    id: 1,
    title: "The First Ride",
    lesson: "Choose the weather, a century at a time. "
      + "Snow carries the granite down to its flag, and warmth melts the ice from under it.",
    landform: atlas.two_arms,
    ice: [6],
    errands: [Errand { rock: :granite, cell: 4, meadow: 16 }],
    par: 3,
  },
  Level {
    id: 2,
    title: "The Conveyor",
    lesson: "In a mild century the end of the ice stays where it is, "
      + "but the boulders on top keep coming.",
    landform: atlas.side_door,
    ice: [5],
    errands: [
      Errand { rock: :sandstone, cell: 4, meadow: 8 },
      Errand { rock: :blueschist, cell: 1, meadow: 6 },
    ],
    par: 5,
  },
  Level {
    id: 3,
    title: "The Bulldozer",
    lesson: "A boulder that lies alone on the ground is pushed ahead of the ice. "
      + "Melt only takes the ice back.",
    landform: atlas.two_arms,
    is_mirrored: true,
    ice: [6],
    errands: [
      Errand { rock: :porphyry, cell: 2, meadow: 16 },
      Errand { rock: :jasper, cell: 16, meadow: 20 },
    ],
    par: 5,
  },
  Level {
    id: 4,
    title: "Turned Aside",
    lesson: "Two boulders in one place make a ridge. "
      + "Pile up the grey ones in the lower arm, and the ice will take the other.",
    landform: atlas.two_arms,
    ice: [8],
    errands: [Errand { rock: :blueschist, cell: 3, meadow: 9 }],
    rubble: [6, 15],
    par: 5,
  },
  Level {
    id: 5,
    title: "Both Sides",
    lesson: "Finish your work in the low valley before you shut the door on it.",
    landform: atlas.side_door,
    is_mirrored: true,
    ice: [6],
    errands: [
      Errand { rock: :granite, cell: 3, meadow: 7 },
      Errand { rock: :sandstone, cell: 16, meadow: 17 },
    ],
    rubble: [5, 1],
    par: 6,
  },
  Level {
    id: 6,
    title: "Where Glaciers Meet",
    lesson: "Each glacier adds its own snow, so shared ice moves twice as fast. "
      + "A side glacier can push a boulder onto it.",
    landform: atlas.meeting,
    ice: [6, 4],
    errands: [
      Errand { rock: :jasper, cell: 10, meadow: 13 },
      Errand { rock: :porphyry, cell: 5, meadow: 15 },
    ],
    rubble: [7],
    par: 7,
  },
  Level {
    id: 7,
    title: "Round the Mountain",
    lesson: "Both ways lead to the same dale, but one is longer.",
    landform: atlas.island,
    ice: [7],
    errands: [
      Errand { rock: :sandstone, cell: 6, meadow: 18 },
      Errand { rock: :blueschist, cell: 11, meadow: 13 },
    ],
    rubble: [1, 4],
    par: 8,
  },
  Level {
    id: 8,
    title: "Under One Sky",
    lesson: "Two glaciers share the weather. "
      + "A rock in a ridge stays put, even when the ice flows over it.",
    landform: atlas.twins,
    ice: [5, 5],
    errands: [
      Errand { rock: :granite, cell: 4, meadow: 9 },
      Errand { rock: :porphyry, cell: 0, meadow: 16 },
      Errand { rock: :sandstone, cell: 21, meadow: 29 },
    ],
    rubble: [8, 22],
    par: 8,
  },
  Level {
    id: 9,
    title: "There and Back",
    lesson: "One ridge turns the ice aside. Another can turn it back.",
    landform: atlas.two_arms,
    is_mirrored: true,
    ice: [7],
    errands: [
      Errand { rock: :jasper, cell: 1, meadow: 7 },
      Errand { rock: :blueschist, cell: 6, meadow: 16 },
      Errand { rock: :sandstone, cell: 0, meadow: 18 },
    ],
    rubble: [5, 3],
    par: 9,
  },
  Level {
    id: 10,
    title: "The Crossing",
    lesson: "Fast ice in the narrows leaves little time to build.",
    landform: atlas.crossing,
    ice: [6, 4],
    errands: [
      Errand { rock: :porphyry, cell: 0, meadow: 21 },
      Errand { rock: :granite, cell: 1, meadow: 13 },
      Errand { rock: :blueschist, cell: 5, meadow: 22 },
    ],
    rubble: [17, 7],
    par: 8,
  },
  Level {
    id: 11,
    title: "Over the Pass",
    lesson: "Block the sunny side, and one glacier will spill into the other.",
    landform: atlas.capture,
    ice: [6, 6],
    errands: [
      Errand { rock: :sandstone, cell: 20, meadow: 28 },
      Errand { rock: :jasper, cell: 0, meadow: 26 },
      Errand { rock: :blueschist, cell: 5, meadow: 7 },
    ],
    rubble: [3, 11],
    par: 10,
  },
  Level {
    id: 12,
    title: "The Trident",
    lesson: "Three rocks, three arms and two forks. Build the far ridge first.",
    landform: atlas.trident,
    ice: [8],
    errands: [
      Errand { rock: :granite, cell: 4, meadow: 23 },
      Errand { rock: :blueschist, cell: 3, meadow: 17 },
      Errand { rock: :sandstone, cell: 10, meadow: 12 },
    ],
    rubble: [14, 2, 1],
    par: 10,
  },
]

// A number below 1, as a damaged save might have, gives the first valley.
pub fn level_numbered(id: Int) -> Level {
  if id > levels.size { uncharted_level(id) } else { levels[max(id, 1) - 1] }
}
