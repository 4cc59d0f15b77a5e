import ./atlas { twins }
import ./glacier { Boulder }
import ./samples { forked, glacier_in, icy_cells, joined, lying, riding, straight }

test "a snowy century advances the ice two cells, and a warm one takes it back" {
  var glacier = glacier_in(straight, [0, 1, 2], [riding(1)])
  pass_century(edit glacier, :snowy)
  expect icy_cells(glacier) == [0, 1, 2, 3, 4] and glacier.boulders == [riding(3)]
  pass_century(edit glacier, :warm)
  expect icy_cells(glacier) == [0, 1, 2] and glacier.boulders == [lying(3)]
}

test "mild centuries hold the snout still, and pile boulders in front of it" {
  var glacier = glacier_in(straight, [0, 1, 2], [riding(1), riding(2)])
  for _ in 0..2 { pass_century(edit glacier, :mild) }
  expect icy_cells(glacier) == [0, 1, 2] and glacier.boulders == [lying(3), lying(3)]
}

test "below two cirques the ice moves twice as fast" {
  var glacier = glacier_in(joined, [0, 1, 2, 3, 4, 5], [riding(0), riding(4)])
  pass_century(edit glacier, :mild)
  expect icy_cells(glacier) == [0, 1, 2, 3, 4, 5, 6] and glacier.boulders == [riding(1), riding(6)]
}

test "two glaciers that never meet each get their own snow, and each lose their own end" {
  var glacier = glacier_in(twins.valley(), [0, 1, 2, 21, 22], [riding(0), riding(21)])
  pass_century(edit glacier, :snowy)
  expect icy_cells(glacier) == [0, 1, 2, 3, 4, 21, 22, 23, 24]
  pass_century(edit glacier, :mild)
  expect glacier.boulders == [riding(3), riding(24)] and glacier.melt == 2
  pass_century(edit glacier, :warm)
  expect icy_cells(glacier) == [0, 1, 2, 21, 22] and (glacier.snowfall, glacier.melt) == (6, 6)
}

// The model keeps the boulders by cell, and hands each block of ice down to the next cell with
// its load. It shares no code with the rules.
data Patch { block: List<Int>? = none, ground: List<Int> = [] }

fn model_height(valley: Valley, patches: [Patch], entrance: Int) -> Int {
  var height = valley.cells[entrance].floor
  for cell, patch in patches {
    place = valley.cells[cell]
    if place.reach == valley.cells[entrance].reach
        and place.outlet != :lake
        and patch.ground.size > 1 {
      height += 10 * patch.ground.size
    }
  }

  height
}

fn model_exit(valley: Valley, patches: [Patch], cell: Int) -> Int {
  valley.exits(cell).min_by(exit => model_height(valley, patches, exit)) else panic("a lake")
}

fn model_push(valley: Valley, edit patches: List<Patch>, cell: Int, take load: List<Int>) {
  if valley.cells[cell].outlet == :lake {
    patches[cell].ground.append(load)
    return
  }

  exit = model_exit(valley, patches, cell)
  if replace(edit patches[cell].block, load) is some(displaced) {
    model_push(valley, edit patches, exit, displaced)
  } else if patches[cell].ground.size == 1 {
    pushed = replace(edit patches[cell].ground, [])
    if edit patches[exit].block is some(block) {
      block.append(pushed)
    } else {
      patches[exit].ground.append(pushed)
    }
  }
}

fn model_century(valley: Valley, edit patches: List<Patch>, snow: Int, melt: Int) {
  for _ in 0..melt {
    for cell in 0..patches.size {
      if valley.exits(cell).any(exit => patches[exit].block is not none) { continue }
      if patches[cell].block.take() is some(load) { patches[cell].ground.extend(load) }
    }
  }

  for _ in 0..snow {
    for cirque in valley.cirques { model_push(valley, edit patches, cirque, []) }
  }
}

test "any run of centuries matches a model that moves blocks of ice" (
  shape: u8,
  cells: [u8; 6],
  climates: List<Climate>,
) {
  valley = [straight, forked, joined][shape % 3]
  boulders =
    cells.map(n => Boulder { cell: n % valley.cells.size, is_riding: n % valley.cells.size < 2 })
  var glacier = glacier_in(valley, [0, 1], boulders)
  var patches = List.filled(valley.cells.size, Patch {})
  for cell in 0..2 { patches[cell].block = some([]) }
  for id, boulder in boulders {
    edit patch = patches[boulder.cell]
    if edit patch.block is some(load) { load.push(id) } else { patch.ground.push(id) }
  }

  for climate in climates {
    pass_century(edit glacier, climate)
    (snow, melt) = match climate {
      :snowy => (2, 0)
      :mild => (1, 1)
      :warm => (0, 2)
    }

    model_century(valley, edit patches, snow, melt)
    expect glacier.ice == patches.map(patch => patch.block is not none)
    for id, boulder in glacier.boulders {
      patch = patches[boulder.cell]
      expect if boulder.is_riding { patch.block?.has(id) == true } else { patch.ground.has(id) }
    }
  }
}
