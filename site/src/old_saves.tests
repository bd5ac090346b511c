// Saves as the page wrote them when it had twelve charted scenes and no swimmers.
import test_tabs { BrowserTab, css }
import ./draw/pixels { Frame }
import ./game/atlas { start_of, trench_at }
import ./player { open_game }
import ./rules/vec { Vec }

with test_tabs

// At 1,300 m and at 2,100 m, she has been moved and the first piece has been turned.
const old_layouts = concat([
  `{"layouts":[[14,{"her":{"pose":{"at":{"x":869,"y":423},"angle":180},"rod":[290,335,35]},`,
  `"pieces":[{"kind":"slab","pose":{"at":{"x":583,"y":605},"angle":354}},`,
  `{"kind":"shard","pose":{"at":{"x":570,"y":245},"angle":163}},`,
  `{"kind":"coral","pose":{"at":{"x":1067,"y":593},"angle":18}}],`,
  `"watchers":[{"x":1041,"y":284},{"x":970,"y":125},{"x":216,"y":119},{"x":168,"y":218}]}],`,
  `[22,{"her":{"pose":{"at":{"x":610,"y":493},"angle":0},"rod":[290,335,35]},`,
  `"pieces":[{"kind":"plank","pose":{"at":{"x":249,"y":283},"angle":120}},`,
  `{"kind":"shard","pose":{"at":{"x":566,"y":121},"angle":260}},`,
  `{"kind":"slab","pose":{"at":{"x":691,"y":132},"angle":206}},`,
  `{"kind":"coral","pose":{"at":{"x":778,"y":518},"angle":209}},`,
  `{"kind":"coral","pose":{"at":{"x":1056,"y":585},"angle":80}}],`,
  `"watchers":[{"x":906,"y":186},{"x":850,"y":71},{"x":137,"y":105},{"x":81,"y":231},`,
  `{"x":1093,"y":314},{"x":1060,"y":127}]}]]}`,
]).utf8_lossy()

// These are written out, since they have to stay just as the old page had them.
const saved_at_1300_m = 14
const saved_at_2100_m = 22

// Every scene before the current one has been won.
fn open_old_save(current: Size) -> BrowserTab {
  won = List.filled_by(current, number => "{number}").join(",")
  progress = "\{\"current\":{current},\"won\":[{won}]}"
  open_game(saves: [("progress", progress), ("unfinished", old_layouts)], is_calm: true)
}

// As she was left, her lure is at (722, 340). It starts at (752, 320).
test "an old save opens at the same depth, laid out as it was left" {
  tab = open_old_save(saved_at_1300_m)
  expect tab.texts(css("h2")) == ["The Trench, 1,300 m down"]
  frame = Frame(tab)
  expect frame.has_lure_at(Vec(722.0, 340.0)) and not frame.has_lure_at(Vec(752.0, 320.0))
}

test "an old save's wins stay with their scenes and depths, and none goes to a new scene" {
  tab = open_old_save(saved_at_1300_m)
  tab.click("Scenes")
  ticked = tab.texts(css("li:has(.tick)"))
  expect tab.is_visible("12 of 18 won")
  expect ticked.size == 12 and ticked.last() == "12. The Whole School (won)"
  tab.click("13. Passing By")
  tab.reload()
  expect tab.texts(css("h2")) == ["Passing By"]
  tab.click("Scenes")
  tab.click("Dive into the endless trench")
  expect tab.texts(css("h2")) == ["The Trench, 1,300 m down"]
  expect Frame(tab).has_lure_at(Vec(722.0, 340.0))
}

// As she was left, her lure was at (757, 410).
test "an old layout of a puzzle that has gained a swimmer is dropped, and the wins above it stay" {
  set_time_limit(2m)
  (tab, start) = (open_old_save(saved_at_2100_m), start_of(trench_at(2100)))
  expect tab.texts(css("h2")) == ["The Trench, 2,100 m down"]
    and start.watchers.any(it => it.swims())
  frame = Frame(tab)
  expect frame.has_lure_at(Vec.at(start.her.lure())) and not frame.has_lure_at(Vec(757.0, 410.0))
  tab.click("Scenes")
  tab.click("1. First Light (won)")
  tab.click("Scenes")
  tab.click("Dive into the endless trench")
  expect tab.texts(css("h2")) == ["The Trench, 2,100 m down"]
}
