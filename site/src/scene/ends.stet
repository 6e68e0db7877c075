// A button on each end of each boat. They lie over the picture, one square each.
import ../rules/bay { Hold }
import ../rules/grid
import ../session
import ../words

pub fn id_of(hold: Hold) -> HtmlName { "end-{hold.boat}-{hold.end.name}" }

pub view Ends() {
  <div
    class="ends"
    class.untouched={session.waves_spent == 0 and session.preview is none}
    class.idle={not session.is_awaiting_choice}
    role="group"
    aria-label="Ends to hold"
  >
    for i, hold in session.bay.holds() key i {
      square = session.bay.boats[hold.boat].end(hold.end)
      <button
        id={id_of(hold)}
        class="plain handle"
        style.left="{F64(square.column) * 100.0 / F64(grid.columns)}%"
        style.top="{F64(square.row) * 100.0 / F64(grid.rows)}%"
        aria-label={words.hold(hold)}
        aria-pressed={session.chosen == hold}
        aria-disabled={not session.can_choose}
        on.pointerenter={if not event.touch { session.point_at(hold) }}
        on.pointerleave={session.point_at(none)}
        on.click={session.press(hold)}
      >
        <span class="ring"></span><span class="tag">{hold.end.name}</span>
      </button>
    }
  </div>
}
