// Players' browsers hold these keys and this text, so a failure here means that saves have changed.
import json
import test_tabs { BrowserTab }
import ../playing { open_game, pick_valley, play_centuries }

with test_tabs

fn tab_bookmark_in(tab: BrowserTab) -> Text? { tab.stored(:tab, "glacier.tab") }

test "a win and a choice of valley are stored under these keys, in this text" {
  tab = open_game()
  play_centuries(tab, "SSW")
  pick_valley(tab, "The Conveyor")
  won = `{"valley":1,"climates":["snowy","snowy","warm"],"move":3,`
    + `"is_borrowed":false,"is_tried":false,"turn":3}`
  chosen = `{"valley":2,"climates":[],"move":0,"is_borrowed":false,"is_tried":false,"turn":4}`
  expect tab.stored(:local, "glacier.records") == `{"best":[[1,3]]}`
  expect tab.stored(:local, "glacier.games") == `{"latest":[[1,` + won + `]]}`
  expect tab.stored(:local, "glacier.bookmark") == chosen and tab_bookmark_in(tab) == chosen
  expect tab.stored_keys(:local).sorted()
    == ["glacier.bookmark", "glacier.games", "glacier.records", "glacier.sound"]
  expect tab.stored_keys(:tab).sorted() == ["glacier.pages", "glacier.tab"]
}

test "a link's game is stored as borrowed, then as tried, and then as the player's" {
  tab = open_game()
  play_centuries(tab, "M")
  tab.visit("/?valley=1&run=W")
  tab.click("Undo")
  expect tab_bookmark_in(tab)
    == `{"valley":1,"climates":[],"move":0,"is_borrowed":true,"is_tried":false,"turn":0}`
  play_centuries(tab, "S")
  expect tab_bookmark_in(tab)
    == `{"valley":1,"climates":["snowy"],"move":0,"is_borrowed":true,"is_tried":true,"turn":0}`
  open_game().click("Start over")
  play_centuries(tab, "M")
  expect tab_bookmark_in(tab)
    == `{"valley":1,"climates":["snowy","mild"],"move":3,`
      + `"is_borrowed":false,"is_tried":false,"turn":3}`
}

test "the game that was left on an earlier page is stored under that page's name" {
  tab = open_game()
  play_centuries(tab, "M")
  (pages, left) = (tab.stored(:tab, "glacier.pages") else "", tab_bookmark_in(tab) else "")
  name = json.parse(pages).at("latest").text()
  tab.visit("/?valley=2")
  play_centuries(tab, "S")
  later_pages = json.parse(tab.stored(:tab, "glacier.pages") else "")
  expect later_pages.at("left").at(name).json() == left and later_pages.at("latest").text() != name
}
