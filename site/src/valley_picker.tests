import random
import test_tabs { BrowserTab, css }
import ./campaign { level_numbered }
import ./playing { open_game, open_with_saves, pick_valley, play_centuries, tally_in }

with test_tabs

test "a made-up valley that's solved can be played again, for more stars" {
  tab = open_game()
  pick_valley(tab, "Explore valley 13")
  play_centuries(tab, "SSMSMMSMMMW")
  tab.click("Next valley")
  tab.click("Valleys")
  expect tab.is_visible("13. The Lonely Wilds") and tab.count(css("#record-13 .earned")) == 1
  expect tab.texts(css("#record-13 small")) == ["Best 11, par 8"]
  tab.click("The Lonely Wilds")
  expect tally_in(tab) == "0 used, par 8"
  play_centuries(tab, "SSMSMMSW")
  tab.click("Valleys")
  expect tab.count(css("#record-13 .earned")) == 3
  expect tab.texts(css("#record-13 small")) == ["Best 8, par 8"]
  expect tab.is_visible("Explore valley 14")
  expect tab.texts(css(".earned-stars")) == ["0 of 36 stars"]
}

// Opens the page with these records, and with one warm century played in each valley that's begun.
fn open_with_progress(best: Map<Int, Int>, begun: [Int]) -> BrowserTab {
  records = best.map((id, centuries) => "[{id},{centuries}]").join(",")
  games = begun.map(id => "[{id},\{\"valley\":{id},\"climates\":[\"warm\"],\"move\":1}]").join(",")
  open_with_saves(records: "\{\"best\":[{records}]}", games: "\{\"latest\":[{games}]}")
}

// All that the tiles after the first twelve say, from the page that's showing to the last.
fn made_up_tiles(tab: BrowserTab) -> List<Text> {
  var tiles = List<Text>()
  loop {
    for title in tab.texts(css(".valley strong"))[12..] {
      record = "#record-{title.cut('.').0}"
      words = tab.texts(css("{record} :is(.used, small)")).join("; ")
      tiles.push("{title}; {tab.count(css("{record} .earned"))} stars; {words}")
    }

    if not tab.is_visible("Later valleys") or tab.is_disabled("Later valleys") { return tiles }
    tab.click("Later valleys")
  }
}

test "the picker offers just the made-up valleys that are solved or begun, in order of number" {
  set_time_limit(120s)
  count = each(1, 0, 4, 5, 13)
  var rng = random.new(count), ids = rng.sample(List.filled_by(90, n => 13 + n), count)
  rng.shuffle(edit ids)
  var best = Map<Int, Int>(), begun = List<Int>(), tiles = Map<Int, Text>()
  for id in ids {
    (level, excess) = (level_numbered(id), rng.below(4))
    (is_solved, is_begun) = [(true, false), (false, true), (true, true)][rng.below(3)]
    if is_solved { best[id] = level.par + excess }
    if is_begun { begun.push(id) }
    stars = if is_solved { [3, 2, 2, 1][excess] } else { 0 }
    record = if is_solved { "Best {level.par + excess}, par" } else { "Par" }
    used = if is_begun { "1 used; " } else { "" }
    tiles[id] = "{id}. {level.title}; {stars} stars; {used}{record} {level.par}"
  }

  best[2] = 5
  tab = open_with_progress(best, begun + [3])
  tab.click("Valleys")
  expect made_up_tiles(tab) == ids.sorted().map(id => tiles[id])
  expect tab.texts(css(".earned-stars")) == ["3 of 36 stars"]
}

fn open_with_300_solved() -> BrowserTab {
  open_with_progress(Map.of(List.filled_by(300, n => 13 + n), id => (id, 9)), [])
}

fn numbers_in(tab: BrowserTab) -> List<Text> {
  tab.texts(css(".valley strong"))[12..].map(title => Text(title.cut('.').0))
}

test "with 300 solved, the picker makes only a few, and any of them is one choice away" {
  set_time_limit(120s)
  tab = open_with_300_solved()
  tab.click("Valleys")
  expect numbers_in(tab) == ["13", "14", "15", "16"] and tab.is_disabled("Earlier valleys")
  tab.type("Valleys to show", "Valleys 309 to 312")
  expect numbers_in(tab) == ["309", "310", "311", "312"] and tab.is_disabled("Later valleys")
  tab.click("Earlier valleys")
  tab.click(level_numbered(306).title)
  expect tab.texts(css(".eyebrow")) == ["Valley 306"]

  // It opens at the valley that's being played, which doesn't take the focus back from the pager.
  tab.click("Valleys")
  expect numbers_in(tab) == ["305", "306", "307", "308"]
  expect tab.is_focused(level_numbered(306).title)
  tab.click("Earlier valleys")
  tab.click("Later valleys")
  expect tab.is_focused("Later valleys")
}

test "a made-up valley keeps its game, and leaves the picker once that's started over" {
  set_time_limit(120s)
  tab = open_with_progress(Map(), [13, 14, 15, 16, 20])
  tab.click("Valleys")
  tab.click("Later valleys")
  other = open_game()
  other.click("Valleys")
  other.click("Later valleys")
  other.click("The Hidden Wilds")
  play_centuries(other, "S")
  other.reload()
  expect tally_in(other) == "2 used, par 7" and tab.texts(css("#record-20 .used")) == ["2 used"]
  other.click("Start over")
  expect numbers_in(tab) == ["13", "14", "15", "16"] and not tab.is_visible("Later valleys")
}

test "a picker that's open follows another tab's moves" {
  (first, second) = (open_game(), open_game())
  first.click("Valleys")
  play_centuries(second, "SM")
  expect first.texts(css(".valley .used")) == ["2 used"] and tally_in(first) == "0 used, par 3"
}

test "the picker opens the first uncharted valley that's unsolved" {
  tab = open_game()
  tab.store(:local, "glacier.records", `{"best":[[1,3],[13,9],[14,9],[16,9]]}`)
  tab.click("Valleys")
  expect tab.has_text(css(".uncharted"), "3 solved")
  tab.click("Explore valley 15")
  expect tab.texts(css(".eyebrow")) == ["Valley 15"]
}
