import test_tabs { css, open_tab, wait }

test "the beads leave a wash round a blue planet" with test_tabs {
  tab = open_tab("/")
  wait(100ms)
  sea = tab.color_at(css("#painting"), 400.0, 400.0)
  expect sea.b > sea.r + 40
  bare = tab.color_at(css("#painting"), 655.0, 400.0)
  tab.set_frame_rate(4)
  wait(10s)
  expect tab.color_at(css("#painting"), 655.0, 400.0).g < bare.g - 10
}
