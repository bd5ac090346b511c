import ./roster { Roster, ViewerBanner }
import ./sea { Sea }
import ./session
import ./victory { Victory }

view Page() {
  <main class="game dark">
    <header>
      <h1>"Hide the " <em>"Anglerfish"</em></h1>
      <hgroup>
        <h2>{session.scene.title}</h2>
        <p>{session.scene.advice}</p>
      </hgroup>
    </header>
    <div class="tank">
      <div class="glass">
        <Sea/>
        <ViewerBanner/>
        if session.is_feast_over { <Victory/> }
      </div>
    </div>
    <footer><Roster/></footer>
  </main>
}
