import test_tabs { wait }
import ./playing { open_game, painted_ice, pick_valley }

with test_tabs

test "the ice takes time to arrive, and Undo cuts its journey short" {
  set_time_limit(120s)
  tab = open_game()
  tab.click("Snowy century")
  wait(650ms)
  expect painted_ice(tab, 1) == [0, 1, 2, 3, 4, 5, 6]
  tab.click("Undo")
  wait(2s)
  expect painted_ice(tab, 1) == [0, 1, 2, 3, 4, 5]
}

test "the ice arrives at once for someone who asks for less motion" {
  set_time_limit(120s)
  tab = open_game()
  tab.set_reduced_motion(true)
  tab.press("1")
  wait(100ms)
  expect painted_ice(tab, 1) == [0, 1, 2, 3, 4, 5, 6, 15]
}

test "a valley that's opened while the ice is moving shows its own ice" {
  set_time_limit(120s)
  tab = open_game()
  for _ in 0..3 { tab.press("1") }
  pick_valley(tab, "The Conveyor")
  wait(100ms)
  expect painted_ice(tab, 2) == [0, 1, 2, 3, 4]
}
