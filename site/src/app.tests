import test_tabs { css, wait }
import ./player { alarmed, before_her, begin_drag, drag, fooled, open_game, roster, slab }

with test_tabs

test "the page opens on the first scene" {
  tab = open_game()
  expect tab.texts(css("h2")) == ["First Light"]
  expect tab.texts(css(".roster li")) == ["Pip sees her teeth!"]
  expect tab.texts(css(".tally")) == ["0 of 1 fooled"]
}

test "the first win goes as README.md shows it" {
  tab = open_game()
  expect tab.texts(css("h2")) == ["First Light"] and roster(tab) == alarmed
  tab.click("Hint")
  tab.click("Next hint")
  begin_drag(tab, slab, before_her)
  expect roster(tab) == fooled
  tab.pointer_up()
  wait(5s)
  expect tab.is_visible("Dinner is served")
}

test "a win leads to the next scene, and is remembered once however often it's repeated" {
  tab = open_game()
  for button in ["Play again", "Next scene"] {
    drag(tab, slab, before_her)
    wait(5s)
    tab.click(button)
  }

  expect tab.texts(css("h2")) == ["Broadside"] and roster(tab)[0] == "0 of 2 fooled"
  tab.reload()
  expect tab.texts(css("h2")) == ["Broadside"]
  tab.click("Scenes")
  expect tab.is_visible("1 of 18 won")
  expect tab.texts(css("li:has(.tick)")) == ["1. First Light (won)"]
}

test "leaving during a feast keeps that win, and doesn't win the next scene" {
  tab = open_game()
  drag(tab, slab, before_her)
  tab.click("Scenes")
  tab.click("3. Round the Corner")
  wait(5s)
  expect tab.count(css(".victory")) == 0
  expect roster(tab) == [
    "0 of 3 fooled",
    "Pip can't see the light",
    "Mabel can't see the light",
    "Otis can't see the light",
  ]
  tab.click("Scenes")
  expect tab.texts(css("li:has(.tick)")) == ["1. First Light (won)"]
}

test "a scene that's left with a piece being dragged over a winning place isn't recorded as won" {
  tab = open_game()
  begin_drag(tab, slab, before_her)
  wait(1s)
  expect roster(tab) == fooled
  tab.reload()
  tab.pointer_up()
  tab.click("Scenes")
  expect tab.is_visible("0 of 18 won")
}

test "two tabs that play at once each record a win for their own scene, and lose neither" {
  (first, second) = (open_game(), open_game())
  second.click("Scenes")
  second.click("3. Round the Corner")
  drag(first, slab, before_her)
  second.click("Scenes")
  expect second.texts(css("li:has(.tick)")) == ["1. First Light (won)"]
  second.click("Close")
  drag(second, (471, 379), (400, 220))
  first.click("Scenes")
  expect first.texts(css("li:has(.tick)")) == ["1. First Light (won)", "3. Round the Corner (won)"]
}

// The reef's tip is at (566, 310). At x = 400, Pip sees down to y = 314, Mabel to 281 and Otis
// to 236.
test "the tally counts just the fooled, and two of three isn't a win" {
  tab = open_game()
  tab.click("Scenes")
  tab.click("3. Round the Corner")
  drag(tab, (471, 379), (400, 260))
  wait(5s)
  expect roster(tab) == [
    "2 of 3 fooled",
    "Pip sees only the light",
    "Mabel sees only the light",
    "Otis can't see the light",
  ]
  expect tab.texts(css(".fooled strong")) == ["Pip", "Mabel"]
  expect tab.count(css(".victory")) == 0
  drag(tab, (400, 260), (400, 220))
  wait(5s)
  expect tab.texts(css(".victory p")) == ["Pip, Mabel and Otis saw only the light."]
}

test "a watcher's view isn't carried from the trench into a scene that hasn't got that watcher" {
  tab = open_game()
  tab.click("Scenes")
  tab.click("Dive into the endless trench")
  expect tab.texts(css("h2")) == ["The Trench, 1,100 m down"]
  tab.click(css(".roster button", showing: "Juno"))
  expect tab.is_visible("Through Juno's eyes")
  tab.click("Scenes")
  tab.click("1. First Light")
  expect not tab.is_visible("Through Juno's eyes")
}

test "progress that can't be read starts the game afresh" {
  tab = open_game()
  tab.store(:local, "progress", `{"current": -4}`)
  tab.reload()
  expect tab.texts(css("h2")) == ["First Light"]
}

test "thumbnails show the swimmers' routes" {
  tab = open_game()
  tab.click("Scenes")
  expect List.filled_by(18, i => tab.count(css("li:nth-child({i + 1}) .thumbnail line")))
    == List.filled(12, 0) + [1, 1, 1, 1, 2, 3]
  route = css("li:nth-child(13) .thumbnail line")
  expect ["x1", "y1", "x2", "y2"].map(name => tab.attribute(route, name) else "").join(" ")
    == "1000 270 1000 470"
}

test "the help explains swimmers" {
  tab = open_game()
  tab.click("How to play")
  expect tab.has_text(css(".help"), "has to be fooled from every spot on its route")
}

test "the help explains snapping" {
  tab = open_game()
  tab.click("How to play")
  expect tab.has_text(css(".help"), "near its hint, and it snaps onto the outline")
}

test "muting is remembered" {
  tab = open_game()
  tab.click("Mute")
  tab.reload()
  expect tab.is_visible("Unmute")
}

test "clicking about at random breaks nothing" {
  set_time_limit(3m)
  tab = open_game()
  tab.run_random_steps(30)
  expect tab.count(css("canvas")) == 1
}
