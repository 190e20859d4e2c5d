// The eggs that can be put on the desk. An egg can be grown as often as you like.
import icons { Icon }
import widgets/dialog

import ../rules/breeding { Lineage }
import ../rules/wild
import ../state/desk
import ../state/home
import ./body

fn find_wild_egg() {
  desk.load(home.add_egg(wild.find(Random.below(1 << 50)), Lineage {}), [])
}

action discard() {
  skip if running

  egg = copy desk.egg
  detail = "Any creature that you've kept from it stays in the nest."
  if await dialog.confirm(
    "Discard {egg.name}'s egg?",
    detail: detail,
    accept: "Discard",
    is_destructive: true,
  ) {
    home.discard_egg(egg.wiring)
    desk.load(home.eggs[0], [])
  }
}

pub view Tray() {
  <section>
    <header>
      <h3 class="caps">"Eggs"</h3>
      <button class="ghost small" on.click={find_wild_egg()}>
        <Icon name={icons.sparkles}/>"Find a wild egg"
      </button>
      <button
        class="ghost small icon"
        aria-label="Discard this egg"
        data-tip="Discard this egg"
        disabled={home.eggs.size == 1}
        on.click={discard()}
      >
        <Icon name={icons.trash_2}/>
      </button>
    </header>
    <div class="tray">
      for egg in home.eggs key egg.name {
        is_on_desk = egg.wiring == desk.wiring
        <button
          class="plain"
          aria-label="{egg.name}'s egg"
          aria-pressed={is_on_desk}
          on.click={if not is_on_desk { desk.load(egg, []) }}
        >
          <span class="egg" style.--hue={body.hue(egg.wiring)}></span>
          {egg.name}
        </button>
      }
    </div>
  </section>
}
