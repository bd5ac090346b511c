// The watchers in words: how many are fooled, and what each one sees.
import ./game/cast
import ./session

pub view Roster() {
  <div class="roster">
    <p class="tally" role="status" class.won={session.survey.is_won}>
      <strong>"{session.survey.fooled} of {session.survey.reports.size}"</strong>
      " fooled"
    </p>
    <ul aria-label="Watchers">
      for i, report in session.survey.reports key i {
        fish = cast.fish(i)
        <li class.swimmer={session.layout.watchers[i].swims()}>
          <button
            class.fooled={report.verdict is :fooled}
            class.alarmed={report.verdict is :alarmed(_)}
            disabled={session.is_won}
            aria-pressed={session.viewer == i}
            on.click={session.toggle_viewer(i)}
          >
            <strong style.color="hsl({fish.hue} 75% 74%)">{fish.label}</strong>
            " {cast.remark(report)}"
          </button>
        </li>
      }
    </ul>
  </div>
}
