import ./campaign { levels }

test "no flag hides a cell, a sign or another flag" {
  for level in levels {
    for is_upright in [false, true] {
      chart = Chart(level, is_upright)
      var taken = landmarks(chart)
      for errand in level.errands {
        flag = flag_place(chart, errand.meadow)
        expect nearest(flag, taken) > 42.0
        taken.push(flag)
      }
    }
  }
}
