// The colors that the tests look for on the map. They're spelled out, and not taken from the code
// that paints them, so that a slip there shows.
import test_tabs { TestColor }

pub const granite = TestColor { r: 229, g: 104, b: 154, a: 255 }
pub const sandstone = TestColor { r: 224, g: 138, b: 30, a: 255 }
pub const blueschist = TestColor { r: 61, g: 111, b: 224, a: 255 }
pub const porphyry = TestColor { r: 148, g: 85, b: 200, a: 255 }
pub const jasper = TestColor { r: 185, g: 45, b: 28, a: 255 }
pub const rubble = TestColor { r: 139, g: 141, b: 146, a: 255 }

// The lower route's sign is blue with white writing, and the other's writing is brown.
pub const sign_blue = TestColor { r: 23, g: 98, b: 156, a: 255 }
pub const sign_brown = TestColor { r: 95, g: 74, b: 58, a: 255 }
pub const white = TestColor { r: 255, g: 255, b: 255, a: 255 }

// The forecast's badges, on a cell that would gain ice and on one that would lose it.
pub const ice_gained = TestColor { r: 23, g: 98, b: 156, a: 255 }
pub const ice_lost = TestColor { r: 217, g: 105, b: 11, a: 255 }
