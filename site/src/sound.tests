import test_tabs { css, open_tab }
import ./playing { play_centuries }

test "a game plays with sound, which can be turned off for good" with test_tabs {
  set_time_limit(120s)
  tab = open_tab("/")
  tab.set_frame_rate(10)
  expect tab.attribute("Sound", "aria-pressed") == some("true")
  play_centuries(tab, "SSW")
  expect tab.count(css(".triumph")) == 1
  tab.click("Sound")
  tab.reload()
  expect tab.attribute("Sound", "aria-pressed") == some("false")
}
