import ./glacier { boulder_height }
import ./landform { map_breadth, map_length }
import ./point { distance }

test "reaches become numbered cells, with a cirque wherever nothing flows in" {
  valley = crossing.valley()
  expect valley.cirques == [0, 4] and valley.cells.size == 25
  expect valley.exits(3) == [8] and valley.exits(7) == [8] and valley.exits(12) == [13, 19]
  expect valley.is_lake(18) and valley.is_lake(24) and not valley.is_lake(17)
  expect (valley.cells[13].floor, valley.cells[19].floor) == (15, 30)
}

test "no ridge can leave the two sides of a fork level" {
  for landform in landforms {
    cells = landform.valley().cells
    for cell in cells {
      if cell.outlet is :fork(left, right) {
        expect (cells[left].floor - cells[right].floor) % boulder_height != 0
      }
    }
  }
}

test "cells are on the map, evenly spaced, and never on top of each other" {
  for landform in landforms {
    (valley, centers) = (landform.valley(), landform.centers())
    for cell, center in centers {
      expect 80.0 < center.x < map_length - 80.0 and 80.0 < center.y < map_breadth - 80.0
      for other in 0..cell { expect distance(center, centers[other]) > 54.0 }
      for exit in valley.exits(cell) { expect distance(center, centers[exit]) < 88.0 }
    }
  }
}
