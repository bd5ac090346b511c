// The watchers in words: how many are fooled, and what each one sees.
import ./game/cast
import ./session

pub view Roster() {
  <div class="roster">
    <p class="tally" role="status" class.won={session.survey.is_won}>
      <strong>"{session.survey.fooled} of {session.survey.verdicts.size}"</strong>
      " fooled"
    </p>
    <ul aria-label="Watchers">
      for i, verdict in session.survey.verdicts key i {
        fish = cast.fish(i)
        <li class.fooled={verdict is :fooled} class.alarmed={verdict is :alarmed(_)}>
          <strong style.color="hsl({fish.hue} 75% 74%)">{fish.label}</strong>
          " {cast.remark(verdict)}"
        </li>
      }
    </ul>
  </div>
}
