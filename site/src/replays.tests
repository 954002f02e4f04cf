// Fox is hidden on night 1, and Cat and Owl on night 2.
import test_tabs { open_tab }
import ./screen { answer, send, stars_in_menu, start_over }

with test_tabs

test "a night that's started over keeps its stars, and still counts as solved" {
  tab = open_tab("/?night=1")
  send(tab, "ECS")
  answer(tab, ["Fox"])
  start_over(tab)
  expect stars_in_menu(tab)[0] == 3
  tab.visit("/")
  expect tab.is_visible("Night 2: Who Sat First?")
}
