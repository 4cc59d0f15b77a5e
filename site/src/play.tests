import test_tabs { css, open_tab }
import ./playing { open_game, play_centuries }

with test_tabs

test "a reload comes back to the same century, which can still be undone" {
  tab = playing.open_valley("Turned Aside")
  play_centuries(tab, "SW")
  tab.reload()
  expect tab.texts(css("h2")) == ["Turned Aside"] and tab.texts(css(".tally")) == ["2 used, par 5"]
  tab.click("Undo")
  expect tab.texts(css(".ledger dd")) == ["8", "+2", "−0", "10"]
}

test "a valley keeps its best result" {
  tab = open_game()
  for (centuries, record, stars) in [
    ("WWSSS", "Best 5, par 3", 2), ("SSW", "Best 3, par 3", 3), ("WWSSS", "Best 3, par 3", 3),
  ] {
    play_centuries(tab, centuries)
    tab.reload()
    tab.click("Valleys")
    expect tab.texts(css("#record-1 small")) == [record]
    expect tab.texts(css(".earned-stars")) == ["{stars} of 36 stars"]
    expect tab.count(css("#record-1 .earned")) == stars and tab.count(css("#record-2 .earned")) == 0
    tab.click("The First Ride")
  }
}

test "choosing the valley that's half played leaves it as it is, and another starts afresh" {
  tab = open_game()
  tab.click("Snowy century")
  tab.click("Valleys")
  tab.press("1")
  tab.click("The First Ride")
  expect tab.texts(css(".tally")) == ["1 used, par 3"]
  tab.click("Valleys")
  tab.click("The Trident")
  expect tab.texts(css(".tally")) == ["0 used, par 10"] and tab.is_disabled("Undo")
}

test "two tabs each add their own record, and keep their own game" {
  first = open_game()
  second = playing.open_valley("The Conveyor")
  play_centuries(first, "SS")
  play_centuries(second, "SSWMW")
  play_centuries(first, "W")
  second.click("Valleys")
  expect second.texts(css(".earned-stars")) == ["6 of 36 stars"]
  expect first.texts(css("h2")) == ["The First Ride"]
}

test "a damaged save opens the first valley" {
  saved = each("\{", `{"valley":-4}`, `{"valley":2,"climates":["hot"]}`)
  open_tab("/").store(:local, "glacier.bookmark", saved)
  expect open_tab("/").texts(css("h2")) == ["The First Ride"]
}

test "a ridge changes the heights in the notebook, and the route that's marked" {
  tab = playing.open_valley("Turned Aside")
  expect tab.texts(css(".routes .taken span")) == ["Alder Arm"]
  play_centuries(tab, "MM")
  expect tab.texts(css(".routes b")) == ["25 m", "30 m"]
  expect tab.texts(css(".routes small")) == ["10 + 20 of ridge"]
  expect tab.texts(css(".routes .taken span")) == ["Larch Arm"]
}
