import test_tabs { css, open_tab }
import ./playing { open_at }

with test_tabs

test "nothing spills sideways, from a phone to a wide screen" {
  set_time_limit(120s)
  tab = open_at(:evening, 0)
  for width in [360, 700, 1000, 1280, 1440] {
    tab.resize(width, 800)
    expect not tab.overflows_horizontally(css("html"))
    expect not tab.overflows_horizontally(css("#flight-2"))
  }
}

test "no run of clicks, keys and reloads makes the page panic" {
  set_time_limit(120s)
  tab = open_tab("/")
  tab.run_random_steps(120)
}
