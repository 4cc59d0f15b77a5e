import ./campaign { levels }
import ./century { pass_century }

test "a film runs without a jump, from the glacier before a century to the one after it" (
  valley: u8,
  climates: [Climate; 8],
) {
  var glacier = Glacier(levels[valley % levels.size].puzzle().start)
  for climate in climates {
    film = Film(glacier, climate)
    expect film.scene_at(0.0).settled() == glacier
    for step in 1..film.scenes.size {
      expect film.scenes[step].before == film.scenes[step - 1].after
    }

    pass_century(edit glacier, climate)
    expect film.scene_at(1.0).settled() == glacier
  }
}
