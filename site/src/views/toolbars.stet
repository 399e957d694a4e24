import icons { Icon }
import ../print/layout { Length, Press, Style, Width }
import ../session
import ../work { Work }

pub view HistoryButtons() {
  <div>
    <button class="ghost small" disabled={not session.can_undo} on.click={session.step_back()}>
      <Icon name={icons.undo_2}/>"Undo"
    </button>
    <button class="ghost small" disabled={not session.can_redo} on.click={session.step_forward()}>
      <Icon name={icons.redo_2}/>"Redo"
    </button>
  </div>
}

pub view StyleButtons() {
  <div class="segmented" role="group" aria-label="Length">
    for length in Length.all {
      <StyleButton target={Style { ..session.style, length }} text="Top {length.rows}"/>
    }
  </div>
  <div class="segmented" role="group" aria-label="Width">
    for width in Width.all {
      <StyleButton target={Style { ..session.style, width }} text={width.label}/>
    }
  </div>
  <div class="segmented" role="group" aria-label="Ink">
    for press in Press.all {
      <StyleButton target={Style { ..session.style, press }} text={press.label}/>
    }
  </div>
}

view StyleButton(target: Style, text: Str) {
  claim before Work.restyle(_, style) { style == target }

  <button class="small" aria-pressed={session.style == target} on.click={session.restyle(target)}>
    {text}
  </button>
}
