import test_tabs { open_tab }

with test_tabs

test "no run of clicks, keys and reloads makes the page panic" {
  set_time_limit(120s)
  tab = open_tab("/")
  tab.run_random_steps(120)
}
