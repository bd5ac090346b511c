// The dialog for choosing a scene.
import icons { Icon }
import widgets/dialog
import ./attempt
import ./game/cast
import ./game/numbering { SceneNumber, charted }
import ./game/scenes
import ./rules/layout { Layout, sea_height, sea_width }
import ./rules/shape { Shape }
import ./saves
import ./session

pub view Chart(on.close) {
  live so_far = saves.so_far
  live won = charted.count(number => @so_far.won.has(number))

  fn choose(number: SceneNumber) {
    session.open(number)
    on.close()
  }

  <dialog.Dialog class="chart" aria-label="Choose a scene" on.close={on.close()}>
    <header>
      <h2>"Hunting grounds"</h2>
      <p>"{@won} of {scenes.all.size} won"</p>
    </header>
    <ol>
      for place, scene in scenes.all key place {
        <li>
          <button aria-current={attempt.number == charted[place]} on.click={choose(charted[place])}>
            <Thumbnail layout={scene.start}/>
            <span>"{place + 1}. {scene.title}"</span>
            if @so_far.won.has(charted[place]) {
              <span class="tick">
                <Icon name={icons.check}/><span class="sr-only">" (won)"</span>
              </span>
            }
          </button>
        </li>
      }
    </ol>
    <footer>
      <button on.click={on.close()}>"Close"</button>
      <button class="primary" on.click={choose(@so_far.next_in_trench())}>
        "Dive into the endless trench"
      </button>
    </footer>
  </dialog.Dialog>
}

view Thumbnail(layout: Layout) {
  <svg class="thumbnail" viewBox="0 0 {sea_width} {sea_height}" aria-hidden="true">
    for i, piece in layout.pieces key i {
      <Outline
        shape={piece.shape()}
        color={if piece.kind.is_fixed { "#2b2748" } else { "#a9b4bb" }}
      />
    }
    <Outline shape={layout.her.shape()} color="#a571b5"/>
    <circle cx={layout.her.lure().x} cy={layout.her.lure().y} r="18" fill="#ffd56b"/>
    for i, watcher in layout.watchers key i {
      hue = cast.fish(i).hue
      if watcher.to is some(end) {
        <line
          x1={watcher.x}
          y1={watcher.y}
          x2={end.x}
          y2={end.y}
          stroke="hsl({hue} 75% 70%)"
          stroke-width="14"
          stroke-linecap="round"
        />
      }
      <circle cx={watcher.x} cy={watcher.y} r="24" fill="hsl({hue} 75% 70%)"/>
    }
  </svg>
}

view Outline(shape: Shape, color: Literal) {
  <polygon points={shape.edges.map(edge => "{edge.from.x},{edge.from.y}").join(" ")} fill={color}/>
}
