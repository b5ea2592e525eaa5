// The line of advice above the dye house, and the buttons for threading.
import icons { Icon }
import ../inspection
import ../winding
import ../words
import ../workshop

pub view Toolbar() {
  editor = workshop.editor
  is_tied = editor.threading.is_tied

  <div class="toolbar">
    <Hint/>
    <fieldset aria-label="Threading" disabled={winding.is_running}>
      <span id="spares">"{editor.spare_rollers().with_noun("roller", "rollers")} left"</span>
      <button class="ghost small tie" on.click={workshop.thread(it => it.tie_or_untie())}>
        if is_tied { "Untie" } else { "Tie on" }
      </button>
      <Tool
        name="Take down roller"
        disabled={editor.selected is none}
        on.click={workshop.thread(it => it.remove_selected())}
      >
        <Icon name={icons.circle_minus}/>
      </Tool>
      <Tool
        name="Undo"
        disabled={not editor.can_undo()}
        on.click={workshop.thread(it => it.undo())}
      >
        <Icon name={icons.undo_2}/>
      </Tool>
      <Tool
        name="Redo"
        disabled={not editor.can_redo()}
        on.click={workshop.thread(it => it.redo())}
      >
        <Icon name={icons.redo_2}/>
      </Tool>
      <Tool
        name="Unthread all"
        disabled={workshop.path.size == 1}
        on.click={workshop.thread(it => it.perform(:clear))}
      >
        <Icon name={icons.scissors}/>
      </Tool>
    </fieldset>
  </div>
}

view Hint() {
  complaint = words.complaint(workshop.editor, workshop.snags)

  <p id="hint" role="status" class.complaint={complaint is not none and inspection.traced is none}>
    if winding.is_running {
      "The mill is running. Watch the green turn to blue."
    } else if inspection.traced is not none {
      "These are the colors that one spot of the bolt had on its way. Press the wall to go back."
    } else {
      {complaint else words.next_step(workshop.editor)}
    }
  </p>
}

view Tool(name: Str, children: view(), ...button) {
  <button class="ghost small icon" aria-label={name} data-tip={name} ...>children()</button>
}
