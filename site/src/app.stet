import icons { Icon }
import widgets/tooltips
import ./attempt
import ./banner { ViewerBanner }
import ./chart { Chart }
import ./feasting
import ./help { Help }
import ./keys
import ./roster { Roster }
import ./saves
import ./sea { Sea }
import ./sound
import ./tools { IconButton, Tools }
import ./victory { Victory }

// No handler can go round `Progress.record_win` by saving something of its own.
claim never uses Storage.set except [
  saves.save_win,
  saves.save_current,
  saves.save_layout,
  sound.toggle,
]

view Page() {
  var shows_chart = false
  var shows_help = false

  <main class="game dark" on.keydown={keys.press(event)}>
    <header>
      <h1>"Hide the " <em>"Anglerfish"</em></h1>
      <hgroup>
        <h2>{attempt.scene.title}</h2>
        <p>{attempt.scene.advice}</p>
      </hgroup>
      <nav class="tools">
        <button on.click={@shows_chart = true}><Icon name={icons.map}/>"Scenes"</button>
        <IconButton
          label={if sound.is_muted { "Unmute" } else { "Mute" }}
          on.click={sound.toggle()}
        >
          <Icon name={if sound.is_muted { icons.volume_x } else { icons.volume_2 }}/>
        </IconButton>
        <IconButton label="How to play" on.click={@shows_help = true}>
          <Icon name={icons.circle_question_mark}/>
        </IconButton>
      </nav>
    </header>
    <div class="tank">
      <div class="glass">
        <Sea/>
        if feasting.is_over { <Victory/> }
      </div>
      <ViewerBanner/>
    </div>
    <footer><Roster/><Tools/></footer>
    if @shows_chart { <Chart on.close={@shows_chart = false}/> }
    if @shows_help { <Help on.close={@shows_help = false}/> }
    <tooltips.Tooltips/>
  </main>
}
