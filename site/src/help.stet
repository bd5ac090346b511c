import widgets/dialog
import widgets/shortcuts
import ./keys

pub view Help(on.close) {
  <dialog.Dialog class="help" aria-label="How to play" on.close={on.close()}>
    <h2 tabindex="-1" autofocus>"A splendid lure, an alarming face"</h2>
    <div class="columns">
      <div class="stack">
        <p>
          "Every watcher has to see the lure, and not one scale of her. Her rod is too thin to notice."
        </p>
        <ul>
          <li><b>"Drag"</b>" her, the rocks and the wreckage. Purple coral stays put."</li>
          <li>
            <b>"Turn"</b>" the thing you last touched by its round handles, or with the wheel."
          </li>
          <li><b>"Bend"</b>" the rod by its lure or its joints."</li>
          <li><b>"Click a watcher"</b>" to see what it sees."</li>
          <li>
            <b>"Let go"</b>
            " of a thing near its hint, and it snaps onto the outline if there's room."
          </li>
        </ul>
        <p>
          "The darkest water is hidden from everyone. A red line shows what gave her away, "
          "and a faint one what hides the light. "
          "She and the pieces have to stay outside each watcher's dotted ring."
        </p>
        <p>
          "A "
          <b>"swimmer"</b>
          " has to be fooled from every spot on its route, so timing never matters. "
          "The route has red rungs where it sees her, dots where it misses the light, and a gold line "
          "where it's fine. In its view, drag it or use the slider to hold it at any spot."
        </p>
      </div>
      <div class="stack">
        <shortcuts.Sheet commands={keys.commands}/>
        <p>
          "The arrows move the chosen thing, and " <kbd>"Q"</kbd> " and " <kbd>"E"</kbd>
          " turn it. Hold " <kbd>"Shift"</kbd> " for small steps. With " <kbd>"Ctrl"</kbd> " or "
          <kbd>"⌘"</kbd> ", an arrow hops her or a piece over whatever is in the way."
        </p>
        <p>
          "In a swimmer's view, " <kbd>"A"</kbd> " and " <kbd>"D"</kbd>
          " hold it and move it along its route, as do the arrows when nothing is chosen."
        </p>
      </div>
    </div>
    <footer><button class="primary" on.click={on.close()}>"Back to the hunt"</button></footer>
  </dialog.Dialog>
}
