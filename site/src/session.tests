import random
import test_tabs { BrowserTab }
import ./draw/pixels { Frame }
import ./game/cast
import ./game/numbering { charted }
import ./game/scenes
import ./player { before_pip, drag, open_calm_scene, open_game, roster, slab, unaware }
import ./rules/layout { Layout }
import ./rules/vec { Vec }

with test_tabs

test "a half-finished scene outlasts a reload" {
  tab = open_game()
  drag(tab, slab, before_pip)
  tab.reload()
  expect roster(tab) == unaware
}

test "choosing the scene that's being played keeps its layout, and its steps to undo" {
  tab = open_game()
  drag(tab, slab, before_pip)
  tab.click("Scenes")
  tab.click("1. First Light")
  expect roster(tab) == unaware and tab.is_enabled("Undo")
}

test "two tabs that play different scenes at once lose neither" {
  (first, second) = (open_game(), open_game())
  second.click("Scenes")
  second.click("3. Round the Corner")
  player.begin_drag(first, slab, before_pip)
  drag(second, (471, 379), (400, 260))
  first.pointer_up()
  third = open_game()
  expect roster(third)[0] == "2 of 3 fooled"
  third.click("Scenes")
  third.click("1. First Light")
  expect roster(third) == unaware
}

test "a layout that can't be read doesn't cost the player their wins" {
  tab = open_game()
  drag(tab, slab, player.before_her)
  tab.store(:local, "unfinished", `{"layouts": [[1, {}]]}`)
  tab.reload()
  tab.click("Scenes")
  expect tab.is_visible("1 of 18 won")
}

test "when storage is full the player is told, and can play on" {
  tab = open_game()
  tab.set_storage_full(true)
  drag(tab, slab, before_pip)
  expect roster(tab) == unaware and tab.screen().contains("couldn't be saved")
}

fn check_shows(tab: BrowserTab, expected: Layout) {
  expect Frame(tab).has_lure_at(Vec.at(expected.her.lure()))
  for i, seen in expected.survey().reports {
    expect roster(tab)[i + 1] == "{cast.fish(i).label} {cast.remark(seen)}"
  }
}

type Errand = haul | nudge | haul_and_undo | begin_again
type Departure = reload | reload_in_a_drag | choose

test "however the player comes and goes, each scene is as they left it" {
  set_time_limit(6m)
  var rng = random.new(each(0..3)), playing = 0
  var left = scenes.all[..2].map(it => it.start)
  tab = open_calm_scene(charted[playing])
  for _ in 0..10 {
    at = left[playing].her.pose.at
    match Errand.all[rng.below(4)] {
      :haul => {
        drag(tab, (at.x, at.y), (at.x, at.y + 20))
        left[playing].her.pose.at.y += 20
      }
      :nudge => {
        for key in ["escape", "n", "left"] { tab.press(key) }
        left[playing].her.pose.at.x -= 10
      }
      :haul_and_undo => {
        drag(tab, (at.x, at.y), (at.x, at.y - 20))
        tab.click("Undo")
      }
      :begin_again => {
        tab.click("Start over")
        left[playing] = scenes.all[playing].start
      }
    }

    match Departure.all[rng.below(3)] {
      :reload => tab.reload()
      :reload_in_a_drag => {
        her = left[playing].her.pose.at
        player.begin_drag(tab, (her.x, her.y), (her.x, her.y - 50))
        tab.reload()
        tab.pointer_up()
      }
      :choose => {
        playing = rng.below(left.size)
        tab.click("Scenes")
        tab.click("{playing + 1}. {scenes.all[playing].title}")
      }
    }

    check_shows(tab, left[playing])
  }
}
