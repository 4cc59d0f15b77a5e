import ./campaign { levels }
import ./century { Climate }
import ./game { Game }
import ./glacier { Boulder }
import ./point { distance, nearest, point, polar }
import ./samples { glacier_in, lying, riding }

const first_chart = Chart(levels[0], false)

test "halfway through a step, the snout and its rider are halfway to the next cell" {
  before = glacier_in(first_chart.valley, [0, 1], [riding(1), lying(5)])
  var after = before
  after.add_snow(0)
  scene = Scene { before, after, course: [0, 1, 2], share: 0.5 }
  expect scene.cover(Segment { from: 0, to: 1 }) == some((0.0, 1.0))
  expect scene.cover(Segment { from: 1, to: 2 }) == some((0.0, 0.5))
  expect scene.cover(Segment { from: 2, to: 3 }) is none
  expect distance(
    scene.pose_of(first_chart, 0).at,
    first_chart.centers[1].mix(first_chart.centers[2], 0.5),
  ) < 3.0
  expect scene.pose_of(first_chart, 1).at == first_chart.centers[5]
}

test "no boulder in a ridge hides another" {
  scene = Scene.still(glacier_in(first_chart.valley, [], List.filled(6, lying(3))))
  for boulder in 1..6 {
    expect distance(
      scene.pose_of(first_chart, boulder).at,
      scene.pose_of(first_chart, boulder - 1).at,
    ) > 13.0
  }
}

test "a rock that rides over a ridge of three isn't drawn on top of the middle one" {
  var game = Game(levels[8].puzzle())
  for climate in [Climate.warm, :snowy, :mild, :mild, :snowy] { game.choose(climate) }
  expect game.glacier.boulders[1..] == [lying(6), riding(6), lying(6), lying(6)]
  (scene, chart) = (Scene.still(game.glacier), Chart(levels[8], false))
  expect distance(scene.pose_of(chart, 2).at, scene.pose_of(chart, 3).at) > 13.0
}

fn middle_of(pose: Pose) -> Point { pose.at - point(0.0, 6.0 * pose.lift) }

// The share of a small boulder's face that would show, if all those painted after it were large.
// The riders come first in the list, since the boulders are painted from the last to the first.
fn share_in_sight(poses: [Pose], boulder: Int) -> F64 {
  centers = poses.map(middle_of)
  face = List.filled_by(40, spot => {
    centers[boulder] + polar(F64(spot) * 2.4, 14.0 * (F64(spot) / 40.0).sqrt())
  })

  F64(face.count(spot => nearest(spot, centers[..boulder]) > 17.5)) / 40.0
}

test "however up to six boulders share a cell, at least a quarter of each can be seen" {
  size = each(2..=6)
  riders = each(0..=size)
  for level in levels {
    for is_upright in [false, true] {
      chart = Chart(level, is_upright)
      for cell in 0..chart.centers.size {
        if chart.valley.is_lake(cell) { continue }
        pile =
          List.filled_by(size, boulder => if boulder < riders { riding(cell) } else { lying(cell) })
        scene = Scene.still(glacier_in(chart.valley, [cell], pile))
        poses = List.filled_by(size, boulder => scene.pose_of(chart, boulder))
        for boulder in 0..size { expect share_in_sight(poses, boulder) >= 0.25 }
      }
    }
  }
}

// The three lettered rocks come first, and each bit of `riders` says whether a boulder rides.
test "however up to six boulders share a cell, no lettered rock lies on the middle of another" {
  size = each(2..=6)
  for level in levels {
    for chart in [Chart(level, false), Chart(level, true)] {
      for cell in 0..chart.centers.size {
        is_lake = chart.valley.is_lake(cell)
        for riders in 0..(if is_lake { 1 } else { 1 << size }) {
          pile = List.filled_by(size, it => Boulder { cell, is_riding: (riders >> it) % 2 == 1 })
          scene = Scene.still(glacier_in(chart.valley, if is_lake { [] } else { [cell] }, pile))
          middles = List.filled_by(min(size, 3), rock => middle_of(scene.pose_of(chart, rock)))
          for rock, middle in middles { expect nearest(middle, middles[..rock]) > 17.5 }
        }
      }
    }
  }
}

test "the route that's shown follows the ridges" {
  expect routes_of(glacier_in(first_chart.valley, [0], [])).last()?.to == some(22)
  expect routes_of(glacier_in(first_chart.valley, [0], [lying(17), lying(17)])).last()?.to
    == some(14)
}
