import test_tabs { css, open_tab, wait }
import ../playing { open_at, send }

with test_tabs

test "a working vehicle is redirected, and the task that it leaves keeps its progress" {
  tab = open_tab("/")
  tab.click("Send all")
  for _ in 0..4 { tab.click("+1 min") }
  send(tab, "Loader 1", "KV 562")
  expect tab.texts(css(".duty")) == [
    "Driving to KV 562, 3 min",
    "Unloading AU 317, 9 min",
    "Fueling KV 204, 14 min",
    "Fueling AU 317, 22 min",
    "Free at stand 3",
    "Free at stand 4",
  ]
  expect tab.texts(css("#flight-1 .doing"))[0] == "needs a belt loader"
  expect tab.texts(css("#flight-1 .spare"))[0] == "+9"
}

test "the choices leave out the vehicle's own job, and say whom it would replace" {
  tab = open_tab("/")
  tab.click("Send all")
  tab.click("Fueler 1")
  expect tab.texts(css(".options b"))[..2] == ["Fueling TN 881", "Fueling AU 317"]
  expect tab.texts(css(".options small"))[..2]
    == ["+18 spare · at the stand · not ready yet", "+16 spare · 1 min drive · replaces F2"]
}

test "a vehicle is sent ahead from the map" {
  tab = open_tab("/")
  tab.click(css("[data-unit=tug_1] .tag"))
  expect tab.texts(css(".target")) == tab.texts(css(".effect"))
  tab.click(css("[data-stand='1'] text"))
  expect tab.count(css(".target")) == 0 and tab.count(css(".route")) == 1
  for _ in 0..2 { tab.click("+1 min") }
  expect tab.texts(css("#flight-1 .doing"))[5] == "T1 standing by"
}

test "a broken vehicle can't be sent, and its task is offered to the other" {
  tab = open_tab("/")
  tab.click("Send Fueler 1 to KV 204")
  tab.click("Fueler 1")
  tab.click("Break it for 10 min")
  expect tab.is_visible("Send Fueler 2 to KV 204")
  tab.click("Fueler 1")
  expect tab.is_visible("It can't go anywhere until it's repaired.")
  expect tab.is_disabled("Call it off") and tab.count(css(".target")) == 0
}

test "a vehicle that's called off is free again" {
  tab = open_tab("/")
  tab.click("Send all")
  tab.click("Loader 2")
  tab.click("Call it off")
  expect tab.texts(css(".moves b")) == ["Unloading AU 317"]
}

test "the clock waits while a vehicle is picked" {
  tab = open_tab("/")
  tab.click("Send all")
  tab.click("Play")
  tab.click("Tug 1")
  wait(10s)
  expect tab.texts(css(".clock")) == ["06:00"]
  tab.click("Cancel")
  wait(1600ms)
  expect tab.texts(css(".clock")) == ["06:01"]
}

test "the recommended choice is marked, and leaves the forecast as it is" {
  tab = open_tab("/")
  tab.click("Loader 1")
  expect tab.texts(css(".options small"))[0] == "+10 spare · 1 min drive · recommended"
  expect tab.texts(css(".effect"))[0] == "no change"
}

test "so is a choice that's recommended ahead" {
  tab = open_at(:morning, 16)
  tab.click("Tug 1")
  expect tab.texts(css(".options small"))[0]
    == "+9 spare · 2 min drive · not ready yet · recommended"
  expect tab.texts(css(".effect"))[0] == "no change"
}
