import ./roster { Roster, ViewerBanner }
import ./sea { Sea }
import ./session

view Page() {
  <main class="game dark">
    <header>
      <h1>"Hide the " <em>"Anglerfish"</em></h1>
      <hgroup>
        <h2>{session.scene.title}</h2>
        <p>{session.scene.advice}</p>
      </hgroup>
    </header>
    <div class="tank">
      <div class="glass">
        <Sea/>
        <ViewerBanner/>
      </div>
    </div>
    <footer><Roster/></footer>
  </main>
}
