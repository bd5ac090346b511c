// The watchers' names and colors, and what they have to say.
import ../rules/survey { Report }

pub table Fish | label: Str | hue: Int {
  pip          | "Pip"      | 175
  mabel        | "Mabel"    | 320
  otis         | "Otis"     | 95
  juno         | "Juno"     | 265
  fitz         | "Fitz"     | 28
  nell         | "Nell"     | 212
  bram         | "Bram"     | 56
}

// The fish that plays a scene's watcher.
pub fn fish(watcher: Int) -> Fish { Fish.all[watcher % Fish.all.size] }

pub fn remark(report: Report) -> Text {
  match report.verdict {
    :fooled => "sees only the light"
    :unaware if report.is_ever_fooled() => "loses sight of the light"
    :unaware => "can't see the light"
    :alarmed(glimpse) => "sees her {glimpse.part.name}!"
  }
}

pub fn roll_call(count: Int) -> Text {
  require count > 0

  others = List.filled_by(count - 1, i => fish(i).label)
  last = fish(count - 1).label
  if others.is_empty() { last } else { "{others.join(", ")} and {last}" }
}

expect roll_call(1) == "Pip"
expect roll_call(3) == "Pip, Mabel and Otis"
