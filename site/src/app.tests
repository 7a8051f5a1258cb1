import test_tabs { css, open_tab, role }

with test_tabs

test "every room fits a phone" {
  set_time_limit(120s)
  tab = open_tab("/")
  tab.resize(390, 800)
  expect not tab.overflows_horizontally(css(".spread"))
  for room in screen.Room.all {
    tab.click(role(:tab, room.label))
    expect not tab.overflows_horizontally(css("html"))
  }
}
