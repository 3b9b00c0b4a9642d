import icons { Icon }
import ../state/edits
import ../state/gestures { Tool }

pub view Toolbar() {
  <div class="toolbar" role="group" aria-label="Tools">
    for tool in Tool.all {
      <button class="ghost" aria-pressed={tool == gestures.tool} on.click={gestures.choose(tool)}>
        match tool {
          :draw => <Icon name={icons.pencil}/>
          :move => <Icon name={icons.move}/>
          :erase => <Icon name={icons.eraser}/>
        }
        {tool.label}
      </button>
    }
    <button class="ghost" disabled={not edits.can_undo} on.click={edits.undo_change()}>
      <Icon name={icons.undo_2}/>"Undo"
    </button>
    <button class="ghost" disabled={not edits.can_redo} on.click={edits.redo_change()}>
      <Icon name={icons.redo_2}/>"Redo"
    </button>
  </div>
  <p class="hint">{gestures.tool.hint}</p>
}
