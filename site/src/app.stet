// The page's frame. The rules are in rules/, what the page remembers is in state/, what it shows is
// in views/, and what it plays is in sound/.
import icons { Icon }
import widgets/dialog
import widgets/tabs
import widgets/toasts
import widgets/tooltips

import ./rules/nest { Nest }
import ./rules/playbill { Playbill }
import ./sound/speaker { Speaker, WebAudio }
import ./state/choir
import ./state/desk
import ./state/home
import ./state/keyboard
import ./state/metronome { Timekeeper, WebWorker }
import ./state/music
import ./state/performance
import ./state/place { Place }
import ./state/saves
import ./views/faders { Faders }
import ./views/help { Help }
import ./views/incubator { Incubator }
import ./views/nest_room { NestRoom }
import ./views/songs { Songs }
import ./views/stage { Stage }
import ./views/stray_presses
import ./views/tape { Tape }
import ./views/transport { Transport }
import ./views/tray { Tray }

with Speaker = WebAudio {}, Timekeeper = WebWorker {}

// None of these can be undone, so no button, key or task does them without asking.
claim before Nest.release(_, _) { dialog.confirm returned true }
claim before Nest.discard_egg(_, _) { dialog.confirm returned true }
claim before Playbill.delete(_, _) { dialog.confirm returned true }

// Whatever the keyboard's layout, a key that types a shortcut never holds a fader.
claim before desk.grab(_, holder) { holder != :digit or keyboard.shortcut_of returned none }

view Page() {
  <stray_presses.Lookout
    class="app dark"
    style.--glide="{music.beat_length.ms() * 3 / 5}ms"
    on.keydown={keyboard.key_down(event)}
    on.keyup={keyboard.key_up(event)}
  >
    <TopBar/>
    <main>
      if saves.is_nest_unreadable {
        <p class="alert warning" role="alert">
          "Your saved nest couldn't be read, so this is a new one."
        </p>
      }
      if saves.is_songbook_unreadable {
        <p class="alert warning" role="alert">
          "The songs you had found couldn't be read, so that list starts again."
        </p>
      }
      if saves.pieces.is_unreadable {
        <p class="alert warning" role="alert">
          "Your saved pieces couldn't be read, so the stage starts afresh."
        </p>
      }
      <tabs.Panel id="places">
        match place.current {
          :desk => <Studio/>
          :nest => <NestRoom/>
          :stage => <Stage/>
        }
      </tabs.Panel>
    </main>
    if place.shows_help { <Help/> }
    <dialog.ConfirmDialog/>
    <toasts.ToastList/>
    <tooltips.Tooltips/>
  </stray_presses.Lookout>
}

view TopBar() {
  <header class="top">
    <h1>"The Mixing Desk Embryo"</h1>
    <p class="tagline">"Breed creatures whose growing up is a piece of music."</p>
    <tabs.Tabs
      id="places"
      aria-label="Places"
      items={Place.all}
      selected={place.current}
      on.select={place.go(value)}
    >
      view label(tab) {
        match tab {
          :desk => "Desk"
          :nest => "Nest ({home.creatures.size}){if choir.singers.is_empty() { "" } else { " ♪" }}"
          :stage => "Stage{if performance.is_playing { " ♪" } else { "" }}"
        }
      }
    </tabs.Tabs>
    <div class="tools">
      <button
        class="ghost icon"
        aria-label="Mute"
        data-tip="Mute"
        aria-pressed={music.is_muted}
        on.click={music.toggle_mute()}
      >
        <Icon name={if music.is_muted { icons.volume_x } else { icons.volume_2 }}/>
      </button>
      <button
        class="ghost icon"
        aria-label="How it works"
        data-tip="How it works"
        on.click={place.open_help()}
      >
        <Icon name={icons.circle_question_mark}/>
      </button>
    </div>
  </header>
}

view Studio() {
  <div class="studio">
    <Incubator/>
    <stray_presses.Guard class="console" aria-label="The desk">
      <Transport/>
      <Tape/>
      <Faders/>
    </stray_presses.Guard>
    <div class="bench">
      <Songs/>
      <Tray/>
    </div>
  </div>
}
