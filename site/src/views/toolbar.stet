import icons { Icon }
import ../state/board
import ../state/gestures { Tool }
import ../state/own_map

pub view Toolbar() {
  <div class="toolbar" role="group" aria-label="Tools">
    for tool in Tool.all {
      <button class="ghost" aria-pressed={tool == gestures.tool} on.click={gestures.choose(tool)}>
        match tool {
          :draw => <Icon name={icons.pencil}/>
          :move => <Icon name={icons.move}/>
          :erase => <Icon name={icons.eraser}/>
        }
        {tool.label}
      </button>
    }
    <button class="ghost" disabled={not board.can_undo} on.click={board.undo_change()}>
      <Icon name={icons.undo_2}/>"Undo"
    </button>
    <button class="ghost" disabled={not own_map.can_redo} on.click={board.redo_change()}>
      <Icon name={icons.redo_2}/>"Redo"
    </button>
  </div>
  <p class="hint">{gestures.tool.hint}</p>
}
