import test_tabs { css, open_tab }
import ../playing { step_without_asking }

with test_tabs

test "the radio tells of everything that has happened, with the newest first" {
  tab = open_tab("/")
  step_without_asking(tab, "06:38")
  expect tab.texts(css(".radio li")) == [
    "06:37 MR 140 has arrived.",
    "06:35 KV 204 left on time.",
    "06:29 Fueler 1 is repaired.",
    "06:26 TN 925 has arrived.",
    "06:22 MR 140 will arrive 5 min late.",
    "06:17 Fueler 1 is broken for 12 min.",
    "06:14 TN 881 has arrived.",
    "06:06 KV 562 has arrived.",
    "06:00 AU 317 has arrived.",
    "06:00 KV 204 has arrived.",
  ]
}
