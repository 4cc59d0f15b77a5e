import ./glacier { Glacier }
import ./model { Model }
import ./solver { solve }

test "every valley can be solved in par, and no sooner" {
  for level in levels {
    puzzle = level.puzzle()
    expect (level.title, solve(puzzle, Glacier(puzzle.start))?.size)
      == (level.title, some(level.par))
  }
}

test "the model's search, which gives up on nothing, finds the same par" {
  set_time_limit(120s)
  for level in levels {
    meadows = level.errands.map(errand => errand.meadow)
    fewest = Model(Glacier(level.puzzle().start)).fewest_centuries(meadows, limit: level.par)
    expect (level.title, fewest) == (level.title, some(level.par))
  }
}

test "valleys are numbered in order, and no two rocks in one can be confused" {
  for index, level in levels {
    expect level.id == index + 1
    expect Set.of(level.errands.map(errand => errand.rock.name)).size == level.errands.size
    expect Set.of(level.errands.map(errand => errand.meadow)).size == level.errands.size
  }
}

test "par earns three stars, and up to two more centuries earns two" {
  expect [3, 4, 5, 6, 40].map(centuries => levels[0].stars_for(centuries)) == [3, 2, 2, 1, 1]
}
