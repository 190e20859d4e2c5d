# The Mixing Desk Embryo

Breed creatures whose growing up is a piece of music. An egg has eight genes, and each is a fader on
a mixing desk that plays one synthesized voice and moves one part of the body. Inherited cables push
the faders up and down until the mix settles into a chord or a phrase, and then the egg hatches.

1. **Listen.** Press Play. The tape shows where the growth is heading.
2. **Touch.** When a fader's lamp lights, hold it for four beats to tip the creature into another
   song. Press it, latch it with Hold, or use the keys 1 to 8. You can drag it too, and pause, step
   and rewind. Most eggs have several songs to find. While one finger holds a fader, a second may
   not work Play or Step, so use Hold for that.
3. **Tend.** Keep adults in the nest. Feed them, give them quiet, and have them sing together.
4. **Cross.** Pick a parent for each of a child's genes, and grow its egg.
5. **Compose.** On the Stage, make a piece and add a row for each singer. Switch its bars and voices
   on and off, or drag across the bars. Then have it performed, or download it. Switch Loop on to
   hear it go round while you edit.

A growth can be sent as a link or downloaded as a WAV file. The eggs, the nest, the songs found and
the pieces are saved in the browser. A growth that's half done isn't, so the page asks before it's
left with unsaved touches, and offers Undo for ten seconds when they're erased or another growth
takes the desk. A phone may close the tab without asking, so copy a link to keep one. A hold after a
rewind records over the touches that came later, with no Undo. Press `?` for help.

    stet run --watch       # serves it at http://127.0.0.1:8080
    stet prove             # proves the claims
    stet test              # runs the tests, some of them in Chromium
    stet test --scripts    # also listens to the built page and crashes it, with Python 3.10 or later
    stet release           # writes the site to site/dist

It's written in Stet, whose pages are experimental. It has been tried only in Chromium.

The voices' balance has been measured, but nobody has listened to it. Weighted as the ear hears them
(A-weighting), at level 4 the bass is 1 dB above the strings, and all eight are within 10 dB.

## The rules

These must always hold:
- Music keeps time whether or not anyone is looking at it.
- A press or a key that's meant for something else never touches a growth.
- Another tab's sound never makes singing cheaper, and no time is paid for twice.

**Growth.** Levels are whole numbers from 0 to 7, and every egg starts with them all at 0. A gene's
target is its own urge, plus each incoming cable's weight times the level that feeds it. On each
beat, a free fader moves one notch toward its target, and a held one is where the hand has it.

**Adulthood.** The eight levels are an embryo's full state. It's adult on the first beat that they
repeat with no touch in between, since a mix that's only held still isn't a song. The tape has 400
beats. A growth that hasn't repeated by then isn't adult, and can be rewound.

**Stray presses.** A double click or tap that brings up the desk, or closes a dialog over it, does just
what a single one does. So the desk's controls ignore a press that comes within half a second of
one off the desk, if it's within 10 px of it, or 48 for a finger. Quick presses on the faders
themselves all count. The keys 1 to 8 go by their place on the keyboard, with Shift or without, but one
that types `?` opens the help and touches nothing.

**Sensitive moments** aren't written into an egg. They're the beats at which a hold of four beats
turns out to lead to a different song.

**Titles.** An egg's list has the song that it grows alone, and then those that one hold reaches,
whether they're found yet or not. Any others come last, in the order that they were found. The first
song in the list to have a title keeps it, and later ones get a number, as in "Marble Round 2". So a
song that no single hold reaches may be numbered differently in another browser. Until it's found, it
shows the title that finding it now would give. Different eggs may share a title.

If the list of songs is set aside, a creature's song that's no longer on it still takes up a title,
in the nest's order. It goes back on the list when a song that no single hold reaches is next found
in that egg, so that the find renames nothing.

**Care.** Food lasts 20 minutes, or 5 of singing. Rest is used up in 5 minutes of the desk or of
others' singing, even when muted, or in half that of a creature's own. It comes back in a minute of
quiet, and time with the page closed is quiet. A creature needs 10% of both to start singing, and
stops when either runs out. It never dies. One that's singing in any tab pays as a singer for that
time, and only once.

**Time.** A piece, the choir and the desk keep time and cost the same in a hidden tab, through empty
bars and Mute. The limit is a page that's frozen outright, as a phone or a battery saver may do to a
hidden tab, and a laptop does when it sleeps. That's a long stall. Nothing plays, the time counts as
quiet, and the music then carries on from its next beat, with no rush to catch up.

**Crossing** needs two creatures with both meters at least half full, and takes 40 points from each
meter. It's refused if the tray has that egg already. There's no mutation, so new wiring comes from
wild eggs and from links. An egg can be grown any number of times, and the nest keeps one creature
for each of its songs.

**Links** have the wiring and the touches, behind a seal with their size and checksum. One that's cut
short or changed is refused as damaged, and leaves the desk and the tray alone. Older links have no
seal, and still open. A cut or a change in one of those can't always be seen, so it may grow another
song.

## The Stage

These must always hold:
- A beat of a piece always has the same notes, wherever Play began, and in its download.
- A performance that starts, and is left alone, never runs a singer out, even with Loop on.
- A loop's join is in time: beat 1 comes one beat after the last, with none skipped or played twice.
- Loop changes no saved piece and no download, and nothing at all while it's off.
- The Stage changes no creature's wiring, touches or song, and a row never passes to another creature.

**Pieces.** There can be 12. Each has a name that isn't blank, a tempo from 50 to 240, and up to six
rows, each for a different creature. A row has 32 bars of eight beats, and eight voices, of which at
least one stays on. Beats count from 1, and a piece ends with the last bar that's on in any row.
Deleting a piece asks first. Removing a row offers Undo, which is refused if the creature or the piece
has gone, the creature has a new row, or the piece is full again. Undo may bring rows back in another
order.

**Dragging** leaves switched only the bars from where the drag began to where it is now, and switches
them all as it does the first. Coming back restores any others as they were.

**The music.** Each unbroken run of bars starts on the mix that the creature became adult on, and goes
round its song, a mix a beat. A bar or a voice that's off is level 0, and isn't a touch. Levels become
notes as on the desk, with each voice's rhythm starting on the bar. The rows whose bar is on blend as
a choir does. One that's waiting for its bar doesn't count, so a solo bar is as loud in a piece of
six rows as in one of one.

**Performing.** Play begins with the playhead's beat, and hushes the desk and the choir. Stop leaves
the playhead on the next beat. It returns to beat 1 at the end, or if an edit leaves it past the end,
and with Loop off, either ends a performance. It also returns there on choosing another piece. Hush,
choosing another piece, playing or stepping the desk, starting a singer and laying an egg all stop a
performance. Visiting another room doesn't. An empty piece can't be played or downloaded. A download
is the whole piece, once through, and is free. The largest takes 25 to 45 seconds to record.

**A download's name** is the piece's, without any dots and spaces at its start, and then ".wav". It's
cut to 200 bytes first, which is 200 plain letters or 66 Chinese characters. A name that's only dots
and spaces gives "Untitled.wav". The piece keeps its own name.

**Loop.** With Loop on, beat 1 follows the last beat, wherever Play began. Empty bars at the start are
played as silence, and each time round sounds like the first, so a song starts afresh on beat 1. If an
edit leaves the playhead past the end, the performance carries on from beat 1, unless the piece is now
empty. Loop can be switched at any time, which makes no sound and doesn't move the playhead. It belongs
to the tab, so it's off when the page opens, and stays as it is in another piece or room.

**Needs.** A creature is singing in its own bars, and hears the rest of a performance as noise, even
when muted. A row needs the food and rest that would leave it 10% of each after its last bar, counting
from the playhead, and nothing once that bar is over. By then its creature is only listening, and may
run out. A beat is paid for as it starts, so while one sounds, needs count from the next. Needs are
shown rounded up. Play is refused if anyone has less than it needs, and says who lacks what.

An edit during a performance is heard from the next beat, and a move of the playhead makes it jump
there. If either leaves anyone short, it stays, and the performance stops and says why. It also stops
as soon as a singer would run out before the end of its last bar, which is before a meter reaches 0.
That takes another tab's wearing it down, or a long stall, as when a laptop sleeps. A singer that
would only end below 10% sings on.

Needs count one time round, and a loop goes round again only if everyone has what it needs from
beat 1. Otherwise it stops there and says who lacks what, with Loop still on. So a creature can run
out only after its last bar of the last time round. While a loop's last beat sounds, the next is
beat 1, so the needs are those of the next time round. A rested creature that sings in every bar of a
loop lasts for 2¼ minutes at most.

**Keeping.** Pieces are saved as the nest is, but apart from it. Releasing a creature removes its rows.
A row knows its creature by its id, its wiring and the moment that it was kept. So one that's grown
again gets none of the old rows, even in a nest that has started anew. A version of the page from
before the Stage drops that moment when it saves the nest, and so hides the rows of creatures that
were kept since. The owner accepts that. Which piece is chosen, and its playhead, aren't saved.

**Keys.** P plays and stops, L switches Loop, and R rewinds. The arrows, Home and End go along a row's
bars, Space switches one, and Shift makes those that are passed like the one before.

## What's proved

The proofs cover the rules, and the notes that each creature's levels give. These gaps apply to
everything below, and are only tested:
- **The page:** that it gives each rule the right values, obeys the answer, and shows it.
- **The sound:** that those notes are blended, played and recorded properly, even for one singer.
- **Time:** that a beat comes when it's due.

**Growth**
- Each beat's levels follow from the last beat's, the wiring and the touches, by the rule above. So
  the same wiring and the same touches give the same levels, and an adult on the same beat.
- A creature is adult exactly when its full state has repeated with no touch in between, and no
  earlier repeat is missed. From then on, what it plays is what its wiring would go on to do, and
  holding a fader can't change that.
- The desk goes through that growth a beat at a time, with none skipped or repeated. Its next levels
  come from the faders that are held, or else from the recorded touches. A fader that's held on a beat
  is recorded, without changing the beats before it. Playing touches back never changes them.
- Each note has the pitch for its own fader's level on that beat. A fader at 0 gives no note, and one
  that has just moved to any other level always gives one.

**Songs**
- A song is all of the part that repeats, once round and in order, however long it is.
- Two creatures count as the same exactly when they have the same wiring and the same song.
- No two songs in an egg's list have the same title. Adding a song to the end of a list moves and
  renames no other. That a song keeps its place and number from one visit to the next is only tested.

**Links**
- A link that's copied now is refused if the text after `?egg=` is cut short, wherever the cut is. If
  one character of it is changed to another ASCII one, it's refused or opens the same growth as before.
- A whole link always passes that check. That it then opens the growth that was copied is only tested.

**The nest**
- Only an adult can be kept, and it's kept with its own wiring and touches. An adult is refused exactly
  when the nest has the same creature already.
- No two creatures in a nest share an id, and that nest never uses a released one's again. Feeding and
  releasing reach only the creature with that id.
- Only keeping adds a creature, and only releasing removes one. In between, only its meters change.
- Only discarding removes an egg. It removes just that one, and never the last on the tray. A new egg
  shares neither its name nor its wiring with another.
- Each of a child's genes is that of the parent picked for it, and the child's wiring is the same
  whatever touches its parents had.
- A crossing is accepted exactly when it has two different creatures whose meters are at least half
  full, and its egg isn't on the tray. Each parent then pays 40 points from each meter, nobody else
  pays, and a refusal changes nothing.
- The meters move at the rates above, so time never feeds a creature and only quiet rests it. A
  minute of quiet and two meals make any creature ready to cross.
- Any time between two beats' sounds counts as quiet, and no time is counted twice unless the clock is
  set back. Where a beat overlaps time that's been counted, its singers pay the difference between
  listening and singing, from when their own singing was last paid for.
- Of two overlapping beats that follow a quiet, each creature pays at least what either would cost it
  alone, and no more than singing throughout both. That any longer run of beats comes to just the right
  figure is only tested, against a model that takes them in the order that they start.
- Counting a beat a second time costs nothing.
- What noise has done to the meters is saved apart from the nest. Reading it back changes only the
  meters, and only if nothing else has changed them since. That its figures are right is only tested.

**The Stage**
- There are at most 12 pieces, and a new one is refused only then, or if its random id is taken. A
  piece has at most six rows, each for a different creature, and a row always has a voice on.
- Switching a row's bars or voices never changes its creature, or another row. Adding a row keeps
  those that are showing, and deletes any that are hidden because their creatures are missing.
- Each move of a drag switches the bars from its start to there, restores those that it has left, and
  changes no others. Finding the bar under the pointer, and its row in the piece, is only tested.
- A row is sung only by a creature with its id, its wiring and its moment of keeping, in that
  creature's own song. That this keeps a new nest's creatures out of old rows is only tested.
- A row's levels on each beat are those of the rule above, and a piece ends with its last bar that's
  on. Any note that a row gives has the pitch for its level there, and a voice that's off gives none.
  That no row or note is left out, and the rhythms, are only tested.
- A beat's notes depend only on the rows and the beat. A download starts from those same notes, for
  every beat of the piece.
- The name that's made for a download ends in ".wav", doesn't start with a dot, and has at most 204
  bytes. That it's the piece's own, and that the browser saves it, are only tested.
- The playhead skips and repeats no beat. Stop leaves it on the next, or on beat 1 after the last.
- With Loop on, beat 1 comes next after the last. If an edit leaves the playhead past the end, it goes
  on from beat 1, unless the piece is empty. With Loop off, either one ends the performance. That Loop
  changes no save or download is only tested.
- A row's need is just what the rest of its part costs at the rates above, and 10% more. A creature is
  found to be short exactly when it has less. The check before a loop goes round again passes exactly
  when nobody is short, counting from beat 1.
- A singer that has its need, at Play or as a loop goes round, keeps at least 10% of both meters to the
  end of its last bar in that time round. This assumes that each beat is paid for once, with no delay
  between beats, no edit and no other tab. Stopping for a singer's sake is only tested.
- Taking a creature out of the pieces removes all its rows, and changes nothing else in them. That a
  release does this is only tested.

**The page itself.** These two proofs rest on Stet's experimental model of a page.
- The page releases a creature, discards an egg or deletes a piece only after a yes in a dialog. That
  the dialog names the right one is only tested.
- A key holds a fader only once it's been found to be no shortcut. Finding that out is only tested.

## What's checked at run time

A saved nest is checked as it's read. It's refused if it has no egg, if a creature isn't adult when
it's grown again, if two creatures share an id, if the next id isn't above them all, or if singing has
been paid for beyond the time that's been counted. The page then says so and starts a new nest, and
sets the old text aside at the next save. It's set aside whole, and nothing is rescued from it. The
songs found are treated in the same way. A save that's edited by hand gets no more checks than those:
two eggs of one name are let through, since both still work, and so is an enormous next id, though the
very largest makes Keep fail.

The pieces are refused and set aside in the same way, if they're too many, or if one has a tempo out
of range, too many rows, two rows for a creature, or a row with no voice on.

All three saves are in the storage that outlasts a browser's crash. While that has no nest or list of
songs that can be read, one that an older version left in ordinary storage stands in.

## What's only tested

- That presses, drags and keys become the right touches, including ones that are interrupted, and
  that a child goes on the desk with none. test/presses.py aims the second half of a double click and
  of a double tap at each kind of control on the desk.
- The sensitive moments and the list of songs found. The moments are compared with growing the egg
  again for every hold, and both are tried on a song of 297 beats.
- That a song has one title above the advice, in the list, on its Replay button and in the nest,
  before it's found and after, and that titles stay apart when the list has been lost.
- What the page shows: the faders, the tape, the cables, the songs, the meters and the crossing. For
  a growth of 374 beats, every beat's faders, tape and notes are read back.
- That the page tells the nest of each sound and its singers, starts and stops a singer when it
  should, and acts on the creature whose button was pressed.
- The score's pitches, rhythms and loudness, and that a choir plays every singer's own song.
- Downloads. Each fader is measured alone at three levels, for its pitch, its loudness and its
  instrument's character, and a whole tape is checked beat by beat.
- The desk's sound. test/listen.py taps what the built page sends to the loudspeaker. Play has to be
  heard, Mute has to silence it, and each voice has to match the same voice in a download. Beats
  mustn't pile up while the sound is suspended.
- The Stage's page: its levels, needs and warnings, the drags and the keys, Undo, each way of stopping
  a performance, two tabs at once, and a piece's download. test/stage.py tries late timers, a long
  stall and the largest download. test/downloads.py looks for the files of pieces with odd names.
- The Loop switch, its key and its place on a phone, and that it belongs to the tab. test/loop.py
  loops the largest piece with late timers, until its singers tire.
- Time in a hidden tab. test/hidden.py plays each kind of music in one whose timers never run, and
  slow/hidden_for_long.py plays whole pieces with the browser's own timers and sound. That takes over
  two minutes, so it's run by hand, as its first lines say.
- That no button or key loses unsaved touches without offering Undo, and that leaving asks first.
- Copying and opening links, older ones too, and saving, damaged saves, and two tabs that share a
  nest. test/crash.py kills the browser, and looks for the latest egg, song, creature and pieces
  afterward. It also comes back by five links at once, or by one while the recovery is held up.

What a crash took comes back a moment after the page opens, over anything saved in that moment. So a
link's egg goes on the desk at once, but joins the tray only after that, and the link stays in the
address until then. Stet has no signal for that moment. The page waits for a read of a stored file,
which Stet queues behind it. Stet's guides don't promise that order, so test/crash.py checks it.
If the browser's database stalls for 20 seconds, Stet gives up on the recovery, and the next save,
a link's too, builds on what the crash left.

If two tabs save within a few milliseconds of each other, the browser may lose one of the changes.
Only a press saves the pieces, and only a press or a link the nest. A link's egg is put back if it
goes missing in its first two seconds, unless an egg has been discarded. A beat is counted again if
another tab's beat is saved over it, which test/two_tabs.py tries with two tabs in step. So a clash
can cost the noise of a beat that meets a press, one of two songs that hatch at once, or a press
that's made just as a link opens in another tab.

## The code

In site/src, rules/ has the pure rules and their claims, starting from wiring.stet and growth.stet.
state/ has what the page remembers, views/ has what it shows, and sound/ has the score and the
instruments. A browser slows a hidden tab's timers, so beats wait on a worker, in state/metronome.stet.

It uses Stet's look, icons, tabs, dialogs, menus, toasts, tooltips, shortcuts and list keys. The keys
1 to 8 are handled by hand, since widgets/shortcuts doesn't report a key's release. The faders aren't
range inputs, since a press has to hold one where it is. The crossing's genes aren't an
extra/data_table, since they're eight pairs of buttons, with nothing to sort or filter. Nor are a
piece's rows, which are switches to drag across. Removing one is undone from a toast and not by
extra/undo, whose whole earlier copy would erase the edits made since, or another tab's.
