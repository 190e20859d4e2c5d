// The stage, where the listener's pieces are arranged and performed.
import icons { Icon }
import unicode
import widgets/dialog
import widgets/menus

import ../rules/piece { Piece, Row, max_rows }
import ../rules/playbill { max_pieces }
import ../state/home
import ../state/pieces
import ./ruler { Ruler }
import ./stage_row { StageRow }
import ./stage_transport { StageTransport }

action delete(id: Text, name: Text) {
  skip if running

  detail = "Its arrangement is gone for good. Its singers stay in the nest."
  if await dialog.confirm(
    "Delete {name}?",
    detail: detail,
    accept: "Delete",
    is_destructive: true,
  ) {
    pieces.delete(id)
  }
}

pub view Stage() {
  <div class="stage" tabindex="-1">
    if pieces.chosen_id is some(id) and pieces.chosen is some(piece) {
      <PieceList/>
      <Theater key={id} id={id} piece={piece}/>
    } else {
      <div class="empty">
        <Icon name={icons.theater}/>
        <h2>"The stage is dark"</h2>
        <p>"Make a piece, and choose which of your creatures sing in each bar."</p>
        <button class="primary" on.click={pieces.make()}>"New piece"</button>
      </div>
    }
  </div>
}

view PieceList() {
  <div class="playbill" role="group" aria-label="Pieces">
    <h2 class="caps">"Pieces: {pieces.all.size} of {max_pieces}"</h2>
    for id, piece in pieces.all key id {
      <button
        class="plain ticket"
        aria-pressed={pieces.chosen_id == id}
        on.click={pieces.choose(id)}
      >
        {piece.name}
      </button>
    }
    <button class="ghost small" disabled={pieces.is_full} on.click={pieces.make()}>
      <Icon name={icons.plus}/>"New piece"
    </button>
  </div>
}

view Theater(id: Text, piece: Piece) {
  <section class="theater" aria-label="The stage">
    <header class="curtain">
      <Name id={id} name={piece.name}/>
      <button
        class="ghost icon"
        aria-label="Delete this piece"
        data-tip="Delete this piece"
        on.click={delete(id, piece.name)}
      >
        <Icon name={icons.trash_2}/>
      </button>
    </header>
    <StageTransport id={id} tempo={piece.tempo}/>
    <Ruler/>
    <div class="stage-rows" tabindex="-1">
      for place, performer in pieces.performers key performer.row.singer.id {
        <StageRow piece_id={id} performer={performer} place={place} tempo={piece.tempo}/>
      }
      <Casting id={id} piece={piece}/>
    </div>
  </section>
}

view Casting(id: Text, piece: Piece) {
  live waiting = home.kept.filter(it => not piece.has_row_for(it.tag()))
  live is_full = pieces.performers.size == max_rows

  <footer>
    <menus.Menu disabled={@is_full or @waiting.is_empty()}>
      view label() { <Icon name={icons.plus}/>"Add a singer" }
      for creature in @waiting {
        <menus.MenuItem on.click={pieces.add_row(id, Row(creature.tag()))}>
          {creature.name}
        </menus.MenuItem>
      }
    </menus.Menu>
    <p class="hint">
      if home.kept.is_empty() {
        "Grow an egg on the desk and keep it, and it can sing here."
      } else if pieces.performers.is_empty() {
        "Each singer gets a row of 32 bars."
      } else if @is_full {
        "A piece has room for six rows."
      } else {
        "Press a bar to switch it, or drag across several."
      }
    </p>
  </footer>
}

// What's in the field, and the name that the piece goes back to if that's left blank.
data Draft { text: Text, earlier: Text }

// The name is saved as it's typed, since a field that's removed never hears that it was left.
view Name(id: Text, name: Text) {
  var draft: Draft? = none

  fn retype(text: Text) {
    earlier: Text = @draft?.earlier else name
    pieces.rename(id, if unicode.trim(text).is_empty() { earlier } else { text })
    @draft = Draft { text, earlier }
  }

  <label class="name" data-tip="Rename this piece">
    <input
      aria-label="Name of the piece"
      autocomplete="off"
      value={@draft?.text else name}
      on.input={retype(value)}
      on.blur={@draft = none}
    />
    <Icon name={icons.pencil}/>
  </label>
}
