// Records and the game in progress are saved under a valley's number. So if a test here fails, the
// change has put another valley under players' saves. Keep the old valleys, and not new answers.
import codec
import sha256
import test_tabs { css }
import ./atlas { landforms }
import ./campaign { level_numbered }
import ./landform { Landform }
import ./level { Level }
import ./playing { open_game, play_centuries }

// The cells, the floor and the reaches that are fed, for each reach.
fn shape_of(landform: Landform) -> Text {
  landform.reaches.map(reach => "{reach.cells}@{reach.floor}>{numbers(reach.feeds)}").join(" ")
}

fn numbers(values: [Int]) -> Text { values.map(value => "{value}").join(",") }

fn summary_of(level: Level) -> Text {
  errands = level.errands.map(it => "{it.rock.initial()}{it.cell}>{it.meadow}").join(" ")
  landform = landforms.find(level.landform) else panic("it isn't in the atlas")
  side = if level.is_mirrored { "m" } else { "" }
  "{level.title}: map {landform}{side}, ice {numbers(level.ice)}, {errands}, "
    + "rubble {numbers(level.rubble)}, par {level.par}"
}

test "the landforms keep their shapes and their order" {
  expect landforms.map(shape_of) == [
    "7@0>1,2 8@25> 8@10>",
    "5@0>1,2 10@20> 9@35>",
    "6@0>2 5@0>2 9@0>",
    "4@0>2 4@0>2 5@0>3,4 6@15> 6@30>",
    "6@0>1,2 8@35> 3@20>3,4 6@25> 5@10>",
    "7@0>1,2 7@10> 7@25> 13@0>",
    "5@0>1,2 5@25>3 7@10>3 5@0>",
    "6@0>1,2 8@10> 3@25>4 7@0>4 7@0>",
  ]
}

fn summary_for(id: Int) -> Text { summary_of(level_numbered(id)) }

test summary_for {
  13              => "The Lonely Wilds: map 5m, ice 3,5, J25>32 G2>7 P1>18, rubble 5,23, par 8"
  14              => "The Bright Glen: map 6m, ice 8, S10>17 J1>16 B18>19, rubble 4,12, par 9"
  15              => "The Stony Corries: map 7m, ice 3,5, J17>23 G6>7 S19>24, rubble 1,2, par 6"
  16              => "The Lost Uplands: map 0, ice 7, G16>19 P1>15 S0>8, rubble 5,6, par 7"
  17              => "The Echoing Fells: map 1m, ice 7, P4>7 G1>20 J6>8, rubble 5,22, par 6"
  18              => "The Silent Hollows: map 2, ice 3,3, B2>4 P8>10 G11>15, rubble 6,1, par 9"
  19              => "The Windy Heights: map 3m, ice 5,4, G7>13 J14>16 P1>22, rubble 3,6, par 9"
  20              => "The Hidden Wilds: map 4, ice 7, P4>18 G1>16 S14>23, rubble 20,5, par 7"
  21              => "The Far Glen: map 5m, ice 5,4, P9>11 G21>30 J2>10, rubble 0,22, par 9"
  22              => "The Lonely Corries: map 6m, ice 7, G8>17 S0>9 P4>12, rubble 3,11, par 8"
  23              => "The Bright Uplands: map 7m, ice 3,3, G17>24 J19>22 S2>9, rubble 23,18, par 8"
  24              => "The Stony Fells: map 0, ice 8, P11>12 S0>10 G5>16, rubble 4,6, par 9"
  25              => "The Lost Hollows: map 1m, ice 7, G16>17 P6>9 S4>8, rubble 0,3, par 7"
  26              => "The Echoing Heights: map 2m, ice 5,5, J0>5 S1>11 B4>13, rubble 14,6, par 7"
  27              => "The Silent Wilds: map 3m, ice 3,5, S7>11 B5>14 P4>19, rubble 12,8, par 9"
  28              => "The Windy Glen: map 4, ice 8, J1>16 P8>9 B3>23, rubble 15,0, par 9"
  29              => "The Hidden Corries: map 5, ice 5,4, B14>15 P21>27 S2>9, rubble 4,22, par 8"
  30              => "The Far Uplands: map 6, ice 6, G7>8 B10>18 P1>16, rubble 0,2, par 9"
  31              => "The Lonely Fells: map 7, ice 5,5, P2>6 S23>26 G1>16, rubble 18,4, par 7"
  32              => "The Bright Hollows: map 0, ice 6, S2>8 P3>15 J0>6, rubble 4,10, par 6"
  999_999         => "The Silent Glen: map 7m, ice 3,3, G24>26 B1>4 S17>22, rubble 2,18, par 9"
  Int.max_value() => "The Lost Glen: map 7, ice 4,5, J2>4 P21>26 B5>6, rubble 1,0, par 8"
}

// A rare change, such as to how a tie between drafts is settled, may only show further on.
test "valleys 33 to 200 haven't changed" {
  set_time_limit(120s)
  summaries = List.filled_by(168, n => "{33 + n} {summary_for(33 + n)}")
  expect codec.hex(sha256.sha256(summaries.join("\n")))
    == "93be37590815c86baa241f81620f98dc8aad7705440851aa4e1bcacd118709a4"
}

// A win in par for each of the first twenty valleys, which covers every landform twice.
const wins = [
  "SSW", "SSWMW", "SSSWW", "SWSSW", "SWMSWS", "MSWMWSW", "SWMSWSSS", "SSMWSWSW", "SWSWMSSMW",
  "WMSMWSMW", "SWMSSMWMWM", "SMWMSWMSSS", "SSMSMMSW", "SSSMWMSWW", "SSMWMW", "SSWMSMW", "SWSSSM",
  "SWMSSMWWW", "SMWSMWSWW", "SMMSWMW",
]

// The other tests run as native code, so this also shows that the page makes up the same valleys.
test "a game that was saved one century short of a win can still be finished in par"
    with test_tabs {
  set_time_limit(120s)
  tab = open_game()
  for index, win in wins {
    climates = win.bytes[..win.size - 1].map(letter => match letter {
      'S' => `"snowy"`
      'M' => `"mild"`
      else => `"warm"`
    })

    tab.store(
      :local,
      "glacier.bookmark",
      "\{\"valley\":{index + 1},\"climates\":[{climates.join(",")}]}",
    )

    // Like a visit on another day, this one has no game of its own tab to come back to.
    tab.store(:tab, "glacier.tab", none)
    tab.reload()
    play_centuries(tab, win[win.size - 1..])
    expect tab.texts(css(".eyebrow")) == ["Valley {index + 1}"]
    expect tab.texts(css("#result small")) == ["It can't be done in fewer."]
  }
}
