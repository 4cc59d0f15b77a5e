import ./glacier { boulder_height }
import ./landform { has_uneven_forks, has_whole_arms, map_breadth, map_length }
import ./point { distance }
import ./samples { glacier_in, lying }

test "reaches become numbered cells, with a cirque wherever nothing flows in" {
  valley = crossing.valley()
  expect valley.cirques == [0, 4] and valley.cells.size == 25
  expect valley.exits(3) == [8] and valley.exits(7) == [8] and valley.exits(12) == [13, 19]
  expect valley.is_lake(18) and valley.is_lake(24) and not valley.is_lake(17)
  expect (valley.cells[13].floor, valley.cells[19].floor) == (15, 30)
}

test "no ridge can leave the two sides of a fork level" {
  for landform in landforms {
    cells = landform.valley().cells
    for cell in cells {
      if cell.outlet is :fork(left, right) {
        expect (cells[left].floor - cells[right].floor) % boulder_height != 0
      }
    }
  }
}

// The cells in which a ridge would raise the arm that begins at this one.
fn cells_that_raise(landform: Landform, entrance: Int) -> List<Int> {
  valley = landform.valley()
  floor = valley.cells[entrance].floor
  List.filled_by(valley.cells.size, cell => cell).filter(cell => {
    glacier_in(valley, [], [lying(cell), lying(cell)]).route_height(entrance) != floor
  })
}

test "a ridge counts as far as its arm's next fork, meeting or lake, and no further" {
  // The Neck ends at a second fork, whose arms end in lakes.
  expect cells_that_raise(trident, 14) == [14, 15, 16]
  expect cells_that_raise(trident, 17) == [17, 18, 19, 20, 21]

  // The fork is below a meeting.
  expect cells_that_raise(crossing, 13) == [13, 14, 15, 16, 17]

  // The arms join again.
  expect cells_that_raise(island, 5) == [5, 6, 7, 8, 9]
  expect cells_that_raise(island, 10) == [10, 11, 12, 13, 14, 15, 16]

  // The Pass meets another glacier's valley.
  expect cells_that_raise(capture, 14) == [14, 15, 16]
}

fn stretch(floor: Int, feeds: [Int]) -> Reach {
  Reach("Stretch", 2, (0, 0), (1, 1), bend: 1, floor: floor, feeds: feeds)
}

test "a landform can't cut an arm in two, or have a fork that ridges could level" {
  expect has_whole_arms([stretch(0, [2]), stretch(0, [2]), stretch(0, [])])
  expect not has_whole_arms([stretch(0, [1]), stretch(0, [])])
  expect has_uneven_forks([stretch(0, [1, 2]), stretch(10, []), stretch(25, [])])
  expect not has_uneven_forks([stretch(0, [1, 2]), stretch(10, []), stretch(30, [])])
}

test "cells are on the map, evenly spaced, and never on top of each other" {
  for landform in landforms {
    (valley, centers) = (landform.valley(), landform.centers())
    for cell, center in centers {
      expect 80.0 < center.x < map_length - 80.0 and 80.0 < center.y < map_breadth - 80.0
      for other in 0..cell { expect distance(center, centers[other]) > 54.0 }
      for exit in valley.exits(cell) { expect distance(center, centers[exit]) < 88.0 }
    }
  }
}
