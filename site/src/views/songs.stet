// The songs that are known to be in the egg on the desk, and which of them have been found.
import ../state/desk
import ../state/songbook
import ./plot

pub view Songs() {
  live found = songbook.entries.count(entry => entry.touches is not none)

  if songbook.entries.is_empty() { return }
  <section>
    <h3 class="caps">"Songs found: {@found} of {songbook.entries.size}"</h3>
    <ul class="songs">
      for place, entry in songbook.entries key place {
        <li class.ahead={desk.outlook == entry.song}>
          if entry.touches is some(touches) {
            <button
              class="plain"
              aria-label="Replay {entry.title}"
              data-tip="Replay the touches that found {entry.title}"
              on.click={desk.replay(copy desk.egg, touches)}
            >
              <span class="picture"><plot.Thumbnail song={entry.song}/></span>
              <span class="title">{entry.title}</span>
            </button>
          } else {
            <span class="picture unknown">"?"</span>
            <span class="title">{entry.song.mixes.size.with_noun("beat", "beats")}</span>
          }
        </li>
      }
    </ul>
  </section>
}
