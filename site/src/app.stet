import icons { Icon }
import ./chart { Chart }
import ./roster { Roster, ViewerBanner }
import ./sea { Sea }
import ./session
import ./victory { Victory }

view Page() {
  var shows_chart = false

  <main class="game dark">
    <header>
      <h1>"Hide the " <em>"Anglerfish"</em></h1>
      <hgroup>
        <h2>{session.scene.title}</h2>
        <p>{session.scene.advice}</p>
      </hgroup>
      <button on.click={@shows_chart = true}><Icon name={icons.map}/>"Scenes"</button>
    </header>
    <div class="tank">
      <div class="glass">
        <Sea/>
        <ViewerBanner/>
        if session.is_feast_over { <Victory/> }
      </div>
    </div>
    <footer><Roster/></footer>
    if @shows_chart { <Chart on.close={@shows_chart = false}/> }
  </main>
}
