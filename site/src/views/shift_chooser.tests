import test_tabs { css, open_tab, wait }

with test_tabs

test "another shift starts from its own first minute, with the clock stopped" {
  tab = open_tab("/")
  tab.click("Send all")
  tab.click("Play")
  wait(5s)
  tab.click("Change shift")
  expect tab.is_visible("This gives up the shift that you're on.")
  expect tab.texts(css(".to-beat")) == ["11 min to beat", "55 min to beat", "63 min to beat"]
  tab.click("Start Evening storm")
  wait(5s)
  expect tab.texts(css(".clock")) == ["18:30"] and tab.is_disabled("Undo")
  expect tab.texts(css(".score dd"))[1] == "63 min"
}

test "the expected delay is the sum of the flights' own" {
  tab = open_tab("/")
  expect tab.texts(css(".outlook")).filter(text => text != "Est. on time")
    == ["Est. 3 min late", "Est. 4 min late"]
  expect tab.texts(css(".score dd")) == ["7 min", "11 min"]
}

test "a numbered shift needs a number that's in range" {
  tab = open_tab("/")
  tab.click("Change shift")
  for mistake in ["", "0", "10000", "seven"] {
    tab.type("Or any shift from 1 to 9999", mistake)
    expect tab.is_disabled("Start")
  }

  tab.type("Or any shift from 1 to 9999", "42")
  tab.click("Start")
  expect tab.texts(css(".shift-name")) == ["Shift 42"]
}

test "closing the chooser keeps the shift" {
  tab = open_tab("/")
  tab.click("+1 min")
  tab.click("Change shift")
  tab.click("Close")
  expect tab.texts(css(".clock")) == ["06:01"]
}
