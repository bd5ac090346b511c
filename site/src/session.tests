import test_tabs
import ./player { before_pip, drag, open_game, roster, slab, unaware }

with test_tabs

test "a half-finished scene outlasts a reload" {
  tab = open_game()
  drag(tab, slab, before_pip)
  tab.reload()
  expect roster(tab) == unaware
}

test "choosing the scene that's being played keeps its layout, and its steps to undo" {
  tab = open_game()
  drag(tab, slab, before_pip)
  tab.click("Scenes")
  tab.click("1. First Light")
  expect roster(tab) == unaware and tab.is_enabled("Undo")
}
