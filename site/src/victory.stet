// The card that follows a feast.
import ./attempt
import ./game/cast
import ./game/numbering { charted }
import ./rules/layout { sea_height }
import ./session

pub view Victory() {
  live next = attempt.state.next_number()

  <section
    class="victory"
    class.high={attempt.layout.her.pose.at.y > sea_height * 3 / 5}
    aria-label="Scene won"
  >
    <h3>"Dinner is served"</h3>
    <p>"{cast.roll_call(attempt.layout.watchers.size)} saw only the light."</p>
    if charted.last() == attempt.number {
      <p>"That was the last charted scene. Below lies the trench, which has no bottom."</p>
    }
    <div class="row">
      <button on.click={session.open(attempt.number)}>"Play again"</button>
      <button class="primary" autofocus on.click={session.open(@next)}>
        if charted.has(@next) { "Next scene" } else { "Dive deeper" }
      </button>
    </div>
  </section>
}
