import random { Rng }
import ./atlas { landforms, twins }
import ./forks { forks_of }
import ./glacier { Boulder }
import ./model { Model }
import ./samples {
  forked, glacier_in, icy_cells, joined, lying, random_glacier, random_valley, riding, straight,
}

test "a snowy century advances the ice two cells, and a warm one takes it back" {
  var glacier = glacier_in(straight, [0, 1, 2], [riding(1)])
  pass_century(edit glacier, :snowy)
  expect icy_cells(glacier) == [0, 1, 2, 3, 4] and glacier.boulders == [riding(3)]
  pass_century(edit glacier, :warm)
  expect icy_cells(glacier) == [0, 1, 2] and glacier.boulders == [lying(3)]
}

test "mild centuries hold the snout still, and pile boulders in front of it" {
  var glacier = glacier_in(straight, [0, 1, 2], [riding(1), riding(2)])
  for _ in 0..2 { pass_century(edit glacier, :mild) }
  expect icy_cells(glacier) == [0, 1, 2] and glacier.boulders == [lying(3), lying(3)]
}

test "below two cirques the ice moves twice as fast" {
  var glacier = glacier_in(joined, [0, 1, 2, 3, 4, 5], [riding(0), riding(4)])
  pass_century(edit glacier, :mild)
  expect icy_cells(glacier) == [0, 1, 2, 3, 4, 5, 6] and glacier.boulders == [riding(1), riding(6)]
}

test "two glaciers that never meet each get their own snow, and each lose their own end" {
  var glacier = glacier_in(twins.valley(), [0, 1, 2, 21, 22], [riding(0), riding(21)])
  pass_century(edit glacier, :snowy)
  expect icy_cells(glacier) == [0, 1, 2, 3, 4, 21, 22, 23, 24]
  pass_century(edit glacier, :mild)
  expect glacier.boulders == [riding(3), riding(24)] and glacier.melt == 2
  pass_century(edit glacier, :warm)
  expect icy_cells(glacier) == [0, 1, 2, 21, 22] and (glacier.snowfall, glacier.melt) == (6, 6)
}

fn expect_same_as_model(take glacier: Glacier, climates: [Climate]) {
  var model = Model(glacier)
  for climate in climates {
    pass_century(edit glacier, climate)
    model.pass(climate)
    expect glacier.ice == model.ice() and glacier.boulders == model.boulders()
    expect (glacier.snowfall, glacier.melt) == (model.snowfall, model.melt)
    for fork in forks_of(glacier) {
      for arm in fork.arms {
        expect arm.height() == model.height(arm.entrance)
        expect arm.is_taken == (arm.entrance == model.exit(fork.cell))
      }
    }
  }
}

test "any run of centuries matches a model that moves blocks of ice" (
  shape: u8,
  cells: [u8; 6],
  climates: List<Climate>,
) {
  valley = [straight, forked, joined][shape % 3]
  boulders =
    cells.map(n => Boulder { cell: n % valley.cells.size, is_riding: n % valley.cells.size < 2 })
  expect_same_as_model(glacier_in(valley, [0, 1], boulders), climates)
}

// Snow is the likeliest weather, so that the ice gets to the far ends of the valley.
fn random_climates(edit rng: Rng) -> List<Climate> {
  List.filled_by(24, _ => [Climate.snowy, :snowy, :mild, :mild, :warm][rng.below(5)])
}

test "the model agrees in each of the game's landforms" (seed: u32) {
  var rng = random.new(seed)
  valley = landforms[rng.below(landforms.size)].valley()
  expect_same_as_model(random_glacier(valley, 10, edit rng), random_climates(edit rng))
}

test "the model agrees in any tangle of forks and meetings" (seed: u32) {
  var rng = random.new(seed)
  valley = random_valley(edit rng)
  expect_same_as_model(random_glacier(valley, 8, edit rng), random_climates(edit rng))
}
