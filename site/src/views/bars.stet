// A row's bars. Each one that's on has a picture of what's sung in it.
import page
import widgets/list_keys

import ../rules/cast { Performer }
import ../rules/piece { Bar, Drag, bar_count, bar_of, beats_in_a_bar }
import ../state/performance
import ../state/pieces
import ./plot

// A pointer that's down on the bars: where it was pressed, and how far it has been dragged.
data Stroke { pointer: Int, x: F64, y: F64, drag: Drag }

// The bars are on several lines of a narrow screen, and a pointer may stray off them.
fn nearest_bar(singer: Int, event: PointerEvent) -> Bar? {
  var nearest: Bar? = none, least = 0.0
  for bar in 0..bar_count {
    box = try page.rect("#bar-{singer}-{bar}")
    across = box.x + box.width / 2.0 - event.client_x
    distance = across.hypot(box.y + box.height / 2.0 - event.client_y)
    if nearest is none or distance < least { (nearest, least) = (bar, distance) }
  }

  nearest
}

pub view Bars(piece_id: Text, performer: Performer) {
  var stroke: Stroke? = none
  var has_dragged = false

  // The Tab key stops only at this bar, and the arrows go to the others.
  var current: Bar = 0

  live singer = performer.row.singer
  live playhead_bar = bar_of(performance.playhead.beat)

  fn set(one: Bar, other: Bar, is_on: Bool) {
    pieces.edit_row(piece_id, @singer, :set_bars(one, other, is_on))
  }

  // Nothing is switched yet, since a finger may be about to scroll the page.
  fn press(bar: Bar, event: PointerEvent) {
    if event.button != 0 { return }
    drag = Drag { first: bar, last: bar, before: performer.row.bars }
    @stroke = Stroke { pointer: event.id, x: event.client_x, y: event.client_y, drag }
    @has_dragged = false
  }

  fn follow(event: PointerEvent) {
    from = @stroke else return
    is_upright = (event.client_y - from.y).abs() > (event.client_x - from.x).abs()
    if from.pointer != event.id or (event.touch and is_upright and not @has_dragged) { return }
    bar = nearest_bar(@singer.id, event) else return
    if bar == from.drag.last { return }
    pieces.edit_row(piece_id, @singer, :drag_to(from.drag, bar))
    @stroke = Stroke { ..from, drag: Drag { ..from.drag, last: bar } }
    @has_dragged = true
  }

  // A mouse's drag ends in a click too. One that a key makes has no count.
  fn click(bar: Bar, event: PointerEvent) {
    if not @has_dragged or event.click_count == 0 { set(bar, bar, not performer.row.bars[bar]) }
  }

  // With Shift, the bars that are passed become like this one.
  fn move_from(bar: Bar, key: KeyEvent) {
    if key.ctrl or key.alt or key.meta { return }
    move = list_keys.move_for(key.key, :row) else return
    next = list_keys.item_after(move, bar, bar_count, :stop, _ => true) else return
    key.prevent_default()
    if key.shift { set(bar, next, performer.row.bars[bar]) }
    Window.focus("bar-{@singer.id}-{next}")
  }

  <div
    class="bars"
    role="toolbar"
    aria-label="{performer.name}'s bars"
    style.--beat={(performance.playhead.beat - 1) % beats_in_a_bar}
  >
    for bar in 0..bar_count {
      is_on = performer.row.bars[bar]
      <button
        id="bar-{@singer.id}-{bar}"
        class="plain cell"
        class.here={bar == @playhead_bar}
        tabindex={if bar == @current { 0 } else { -1 }}
        aria-label="{performer.name}, bar {bar + 1}"
        aria-pressed={is_on}
        on.pointerdown={press(bar, event)}
        on.pointermove={follow(event)}
        on.pointerup={@stroke = none}
        on.pointercancel={@stroke = none}
        on.contextmenu={@stroke = none}
        on.click={click(bar, event)}
        on.focus={@current = bar}
        on.keydown={move_from(bar, event)}
      >
        if is_on { <Picture performer={performer} bar={bar}/> } else { "{bar + 1}" }
      </button>
    }
  </div>
}

view Picture(performer: Performer, bar: Bar) {
  live mixes =
    List.filled_by(beats_in_a_bar, at => performer.levels_at(bar * beats_in_a_bar + at + 1))

  <svg viewBox="0 0 {beats_in_a_bar} {plot.height}" preserveAspectRatio="none" aria-hidden="true">
    <plot.Lanes mixes={@mixes}/>
  </svg>
}
