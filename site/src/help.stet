import widgets/dialog
import widgets/shortcuts
import ./keys

pub view Help(on.close) {
  <dialog.Dialog class="help" aria-label="How to play" on.close={on.close()}>
    <h2 tabindex="-1" autofocus>"A splendid lure, an alarming face"</h2>
    <div class="columns">
      <div class="stack">
        <p>
          "Every watcher has to see the lure, and not one scale of her. Her rod is too thin to notice."
        </p>
        <ul>
          <li><b>"Drag"</b>" her, the rocks and the wreckage. Purple coral stays put."</li>
          <li>
            <b>"Turn"</b>" the thing you last touched by its round handles, or with the wheel."
          </li>
          <li><b>"Bend"</b>" the rod by its lure or its joints."</li>
          <li><b>"Click a watcher"</b>" to see what it sees."</li>
        </ul>
        <p>
          "The darkest water is hidden from everyone. A red line shows what gave her away. "
          "She and the pieces have to stay outside each watcher's dotted ring."
        </p>
      </div>
      <div class="stack">
        <shortcuts.Sheet commands={keys.commands}/>
        <p>
          "The arrows move the chosen thing, and " <kbd>"Q"</kbd> " and " <kbd>"E"</kbd>
          " turn it. Hold " <kbd>"Shift"</kbd> " for small steps. With " <kbd>"Ctrl"</kbd> " or "
          <kbd>"⌘"</kbd> ", an arrow hops her or a piece over whatever is in the way."
        </p>
      </div>
    </div>
    <footer><button class="primary" on.click={on.close()}>"Back to the hunt"</button></footer>
  </dialog.Dialog>
}
