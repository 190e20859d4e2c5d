// Ways to send the growth that's on the desk to someone.
import icons { Icon }

import ../state/downloads
import ../state/links

pub view Sharing() {
  <button
    class="icon"
    aria-label="Copy a link"
    data-tip="Copy a link to this growth"
    on.click={links.copy_link()}
  >
    <Icon name={icons.link}/>
  </button>
  <button
    class="icon"
    aria-label="Download as sound"
    data-tip="Download this growth as a WAV file"
    aria-busy={downloads.save_growth.running}
    on.click={downloads.save_growth()}
  >
    <Icon name={icons.download}/>
  </button>
}
