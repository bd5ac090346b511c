// The card that follows a feast.
import ./game/cast
import ./session

pub view Victory() {
  <section class="victory" aria-label="Scene won">
    <h3>"Dinner is served"</h3>
    <p>"{cast.roll_call(session.layout.watchers.size)} saw only the light."</p>
    <div class="row">
      <button on.click={session.replay()}>"Play again"</button>
    </div>
  </section>
}
