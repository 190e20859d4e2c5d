// The eight channel strips, under their cables.
import ../rules/parts { Part }
import ../rules/wiring { Level, top_level }
import ../state/desk
import ./cables { Cables }
import ./stray_presses { PressTarget }

pub view Faders() {
  var chosen: Part? = none

  <Cables wiring={desk.life.wiring} mix={desk.session.mix()} chosen={@chosen}/>
  <div class="strips" on.pointerleave={@chosen = none} on.focusout={@chosen = none}>
    for part in Part.all { <Strip part={part} on.choose={@chosen = part}/> }
  </div>
}

view Strip(part: Part, on.choose) {
  live is_held = desk.session.grips[part.gene()] is not none
  live is_sensitive = desk.is_sensitive(part.gene())

  <div
    class="strip"
    class.held={@is_held}
    class.sensitive={@is_sensitive}
    style.color={part.color}
    on.pointerenter={on.choose()}
    on.focusin={on.choose()}
  >
    <p class="lamp">
      if @is_sensitive { "Hold me" }
    </p>
    <Fader part={part}/>
    <button
      class="latch"
      aria-label="Hold {part.label}"
      aria-pressed={@is_held}
      disabled={not desk.session.is_growing()}
      on.click={desk.toggle_latch(part.gene())}
    >
      "Hold" <kbd>"{part.gene() + 1}"</kbd>
    </button>
    <p class="scribble"><b>{part.label}</b><small>{part.voice}</small></p>
  </div>
}

// Which pointer has a fader, and where both of them were when it was pressed.
data Press { pointer: Int, y: F64, level: Level }

// The share of a fader's height that its cap travels through, as in faders.css.
const travel = 0.8

// A press anywhere in the slot holds the fader where it is, since a moving cap is hard to hit.
view Fader(part: Part) {
  var pressed: Press? = none

  live gene = part.gene()
  live level = desk.session.level(@gene)

  fn press(event: PointerEvent) {
    if event.button != 0 { return }
    @pressed = Press { pointer: event.id, y: event.client_y, level: @level }
    desk.grab(@gene, :pointer(event.id))
  }

  fn follow(event: PointerEvent) {
    start = @pressed else return
    if start.pointer != event.id { return }
    notches = (start.y - event.client_y) / (event.height * travel) * F64(top_level)
    desk.slide(@gene, (F64(start.level) + notches).round().to_int_clamped(0, top_level))
  }

  fn release(event: PointerEvent) {
    if @pressed?.pointer == event.id { @pressed = none }
    desk.lift(@gene, :pointer(event.id))
  }

  <PressTarget
    class="fader"
    role="slider"
    tabindex="0"
    aria-label={part.label}
    aria-orientation="vertical"
    aria-valuemin="0"
    aria-valuemax={top_level}
    aria-valuenow={@level}
    aria-readonly={not desk.session.is_growing()}
    style.--level={@level}
    on.press={press(value)}
    on.pointermove={follow(event)}
    on.pointerup={release(event)}
    on.pointercancel={release(event)}
    on.keydown.up.prevent={desk.nudge(@gene, 1)}
    on.keydown.down.prevent={desk.nudge(@gene, -1)}
  >
    <div class="slot"><div class="glow"></div></div>
    <div class="cap">"{@level}"</div>
  </PressTarget>
}
