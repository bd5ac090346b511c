// The watchers in words: how many are fooled, and what each one sees.
import ./attempt
import ./game/cast
import ./viewer

pub view Roster() {
  <div class="roster">
    <p class="tally" role="status" class.won={attempt.survey.is_won}>
      <strong>"{attempt.survey.fooled} of {attempt.survey.reports.size}"</strong>
      " fooled"
    </p>
    <ul aria-label="Watchers">
      for i, report in attempt.survey.reports key i {
        fish = cast.fish(i)
        <li class.swimmer={attempt.layout.watchers[i].swims()}>
          <button
            class.fooled={report.verdict is :fooled}
            class.alarmed={report.verdict is :alarmed(_)}
            disabled={attempt.is_won}
            aria-pressed={viewer.watcher == i}
            on.click={viewer.toggle(i)}
          >
            <strong style.color="hsl({fish.hue} 75% 74%)">{fish.label}</strong>
            " {cast.remark(report)}"
          </button>
        </li>
      }
    </ul>
  </div>
}
