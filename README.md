# The Mixing Desk Embryo

This is a web page where you breed creatures whose growing up is a piece of music. An egg has eight
genes. Each is a fader on a mixing desk, which plays one synthesized voice and moves one part of the
body. Inherited cables push the faders up and down until the mix settles into a chord or a phrase,
and then the egg hatches. If you hold a fader at the right moment, it grows a different song.

## Grow your first creature

You need Stet and node 22.15 or later. Run this in the project's folder, and then open
http://127.0.0.1:8080 in Chromium.

    stet run --watch

1. Miki's egg is on the Desk. Left alone, it would grow a song called Harbor Ballad.
2. Press the `S` key 11 times, to step to beat 11. The lamp above the Crest fader says "Hold me".
3. Press the Crest's **Hold** button, and step four more times, to beat 15. The page says "Let go now
   for Rainy Waltz, a phrase of 9 beats".
4. Press **Hold** again to let go, and then press **Play**. The egg hatches on beat 37.
5. Press **Keep in the nest**. Miki is hungry, so press **Feed**, and then **Sing** to hear it.

Most eggs have several songs to find. With two fed and rested creatures, you can cross them in the
Nest, by picking a parent for each of the child's genes. On the Stage, you can arrange your creatures
into a piece, and have it performed or download it. Press `?` for help and for all the keys.

## What's proved, and what's only tested

The proofs cover the rules, and the notes that each creature's levels give. Three things are only
tested, throughout: that the page gives each rule the right values and shows its answer, that notes
are blended, played and recorded properly, and that a beat comes when it's due.

    stet prove             # proves the claims
    stet test              # runs the tests, some of them in Chromium
    stet test --scripts    # also drives the built page, with Python 3.10 or later

**Growth.** It's proved that:
- The same wiring and the same touches give the same levels, by the rule below.
- A creature is adult exactly when its full state first repeats with no touch in between. Its song is
  all of the part that repeats, and holding a fader can no longer change that.
- The desk skips and repeats no beat. It records a held fader without changing earlier beats, and
  playing touches back never changes them.
- Each note has the pitch for its fader's level. A fader at 0 gives no note, and one that has just
  moved to another level always gives one.

Finding the sensitive moments is only tested, against growing the egg again for every hold.

**Songs and links.** It's proved that no two songs in an egg's list share a title, and that adding one
at the end renames no other. A link that's copied now passes its seal's check, and is refused if the
text after `?egg=` is cut short. With one character changed to another ASCII one, it's refused or
opens the same growth. That a whole link opens the growth that was copied, and that a song keeps its
number between visits, are only tested.

**The nest.** It's proved that:
- Only an adult can be kept, with its own wiring and touches. It's refused exactly when the nest has
  a creature with the same wiring and song.
- Only keeping adds a creature, and only releasing removes one. In between, only its meters change.
  A nest never uses an id twice, and feeding and releasing reach only the creature with that id.
- Only discarding removes an egg, and it never removes the last. A new egg shares neither its name
  nor its wiring with another.
- Each of a child's genes is that of the parent picked for it, whatever touches its parents had. A
  crossing is accepted and paid for just as the rule says, and a refusal changes nothing.
- The meters move at the rates below. A minute of quiet and two meals make any creature ready to cross.
- No time is counted twice unless the clock is set back, so counting a beat again costs nothing. Of
  two overlapping beats after a quiet, each creature pays at least what either would cost it alone,
  and no more than singing throughout both.
- Reading back the saved count of noise changes only the meters, and only if nothing else has since.

That a longer run of beats, or that saved count, comes to just the right figure is only tested.

**The Stage.** It's proved that:
- There are at most 12 pieces, each with at most six rows for different creatures, and a row always
  has a voice on. Switching bars or voices changes no other row, and a drag follows the rule below.
- A row is sung only by a creature with its id, its wiring and its moment of keeping, in that
  creature's song. Taking a creature out of the pieces removes its rows and nothing else.
- A row's levels follow the rule, any note has the pitch for its level, and a voice that's off gives
  none. A beat's notes depend only on the rows and the beat, and a download starts from those notes.
- The playhead skips and repeats no beat, with Loop on or off.
- A row's need is what the rest of its part costs, and 10% more. A singer that has that, at Play or
  as a loop goes round, keeps 10% of both meters to the end of its last bar. This assumes that each
  beat is paid for once, with no delay between beats, no edit and no other tab.
- A download's name ends in ".wav", doesn't start with a dot, and has at most 204 bytes.

The rhythms, that no row or note is left out, and stopping for a singer's sake are only tested. So is
that a release removes a creature's rows, that a new nest's creatures get no old rows, that Loop
changes no save or download, and that a download has its piece's name and is saved.

**The page.** Two proofs rest on Stet's experimental model of a page. It releases a creature, discards
an egg or deletes a piece only after a yes in a dialog, and a key holds a fader only once it's been
found to be no shortcut. That the dialog names the right one, and finding a shortcut, are only tested.

Saves are checked each time that they're read. Saving, crashes, Undo, stray presses, hidden tabs and
two tabs at once are only tested.

## The rules

These must always hold:
- The same wiring and the same touches always give the same sequence of whole-number fader levels.
- A creature is declared adult only when its full state repeats.
- Children inherit connections from their parents, with no trace of the player's touches.
- A press or a key that's meant for something else never touches a growth.
- Music keeps time whether or not anyone is looking at it, and so does a loop's join: beat 1 comes one
  beat after the last, with none skipped or played twice.
- Another tab's sound never makes singing cheaper, and no time is paid for twice.
- A beat of a piece always has the same notes, wherever Play began, and in its download.
- A performance that starts, and is left alone, never runs a singer out, even with Loop on.
- Loop changes no saved piece and no download, and has no effect while it's off.
- The Stage changes no creature's wiring, touches or song, and a row never passes to another creature.

### The Desk

**Growth.** Levels are whole numbers from 0 to 7, and every egg starts with them all at 0. A gene's
target is its own urge, plus each incoming cable's weight times the level that feeds it. On each
beat, a free fader moves one notch toward its target, and a held one is where the hand has it. The
eight levels are the full state, and an embryo is adult on the first beat that they repeat with no
touch in between. The tape has 400 beats. A growth that hasn't repeated by then isn't adult, and can
be rewound.

**Touches.** You hold a fader by pressing or dragging it, by latching it with Hold, or with the keys
1 to 8. A sensitive moment is any beat at which a hold of four beats leads to a different song. A
hold after a rewind records over the touches that came later, with no Undo. The page asks before it's
left with unsaved touches, and offers Undo for ten seconds when they're erased or another growth
takes the desk.

**Stray presses.** A double click or tap that brings up the desk, or closes a dialog over it, does just
what a single one does. So the desk's controls ignore a press within half a second of one off the
desk, if it's within 10 px of it, or 48 for a finger. Quick presses on the faders themselves all
count. The keys 1 to 8 go by their place on the keyboard, with Shift or without, but one that types
`?` opens the help and touches nothing.

**Titles.** An egg's list has the song that it grows alone, then those that one hold reaches, found or
not, and then any others in the order that they were found. The first song with a title keeps it, and
later ones get a number, as in "Marble Round 2". A song that isn't listed yet shows the title that
finding it now would give. Different eggs may share a title. If the list is set aside, a creature's
song still takes up a title, in the nest's order. It goes back on the list when a song that no single
hold reaches is next found in that egg, so that the find renames nothing.

**Links** have the wiring and the touches, behind a seal with their size and checksum. One that's cut
short or changed is refused as damaged, and leaves the desk and the tray alone. Older links open
without a seal. A link's egg goes on the desk at once, and joins the tray once anything that a crash
took is back. The link stays in the address until then. The egg is put back if it goes missing in its
first two seconds, unless an egg has been discarded. A growth can also be downloaded as a WAV file.

### The Nest

**Care.** Food lasts 20 minutes, or 5 of singing. Rest is used up in 5 minutes of the desk or of
others' singing, or in half that of a creature's own. It comes back in a minute of quiet, and time
with the page closed is quiet. A creature needs 10% of both to start singing, and stops when either
runs out. It never dies. One that's singing in any tab pays as a singer for that time, and a beat
that another tab's beat is saved over is counted again.

**Time.** The desk, the choir and a piece keep time and cost the same in a hidden tab, through empty
bars and with Mute on. Beats don't pile up while the browser has the sound suspended. In a long stall
nothing plays, the time counts as quiet, and the music then carries on from its next beat, with no
rush to catch up.

**Crossing** needs two different creatures with both meters at least half full, and takes 40 points
from each meter. It's refused if the tray has that egg already. The child goes on the desk with no
touches. There's no mutation, so new wiring comes from wild eggs and from links. An egg can be grown
any number of times, and the nest keeps one creature for each of its songs.

### The Stage

**Pieces.** There can be 12. Each has a name that isn't blank, a tempo from 50 to 240, and up to six
rows, each for a different creature. A row has 32 bars of eight beats, and eight voices, of which at
least one stays on. Beats count from 1, and a piece ends with the last bar that's on in any row.
Deleting one asks first.

**Rows.** A drag switches the bars from where it began to where it is now, all as it does the first,
and restores any that it comes back from. Removing a row offers Undo, which is refused if the creature
or the piece has gone, the creature has a new row, or the piece is full again. Releasing a creature
removes its rows. A row knows its creature by its id, its wiring and the moment that it was kept, so
one that's grown again gets no old rows, even in a new nest. A row whose creature is missing is
hidden, and is deleted when another row is added to that piece.

**The music.** Each unbroken run of bars starts on the mix that the creature became adult on, and goes
round its song, a mix a beat. A bar or a voice that's off is level 0, and isn't a touch. Levels become
notes as on the desk, with each voice's rhythm starting on the bar. Only the rows whose bar is on are
blended, as a choir is, so a solo bar is as loud in a piece of six rows as in a piece of one.

**Performing.** Play begins with the playhead's beat, and hushes the desk and the choir. Stop leaves
the playhead on the next beat. An edit is heard from the next beat, and a move of the playhead makes
the music jump there. Hush, choosing another piece, playing or stepping the desk, starting a singer and
laying an egg all stop a performance, but visiting another room doesn't. The playhead returns to
beat 1 in another piece, at the end, or if an edit leaves it past the end. Those last two end the
performance, unless Loop is on. An empty piece can't be played, looped or downloaded.

**Loop.** With Loop on, beat 1 follows the last beat, wherever Play began. Each time round sounds like
the first, so songs start afresh, and empty bars at the start are played as silence. Loop can be
switched at any time, which makes no sound and doesn't move the playhead. It belongs to the tab, so
it's off when the page opens, and stays as it is in another piece or room.

**Needs.** A creature sings in its own bars, and hears the rest of a performance as noise. A row needs
the food and rest that would leave it 10% of each after its last bar, counting from the playhead, and
is shown that rounded up. After that bar it needs nothing, and its creature may run out. A beat is paid
for as it starts, so while one sounds, needs count from the next, which after a loop's last is beat 1.

If anyone has less than it needs, Play is refused, a loop doesn't go round again, and an edit or a
move of the playhead stays but stops the performance. The page says who lacks what, and Loop stays on.
A performance also stops as soon as a singer would run out before the end of its last bar, which
takes another tab or a long stall. A singer that would only end below 10% sings on.

**A download** is the whole piece, once through, and costs its singers nothing. Its name is the piece's,
without any dots and spaces at its start, cut to 200 bytes, and then ".wav". If that leaves nothing,
it's "Untitled.wav". The piece keeps its own name.

**Keys.** P plays and stops, L switches Loop, and R rewinds. The arrows, Home and End go along a row's
bars, Space switches one, and Shift makes those that are passed like the one before.

### Saves

The nest with its eggs, the songs found and the pieces are three separate saves, in the storage that
outlasts a browser's crash. While that has no nest or songs that can be read, an older version's save
in ordinary storage stands in. Only a press saves the pieces, and only a press or a link saves the
nest. A growth that's half done, the choice of a piece and its playhead aren't saved.

If a save is refused, the page says so and starts that one anew. It sets the old text aside whole at
the next save, and rescues nothing from it.
- A nest is refused if it has no egg, if a creature isn't adult when it's grown again, if two creatures
  share an id, if the next id isn't above them all, or if singing has been paid for beyond the time
  that's been counted.
- The songs are refused if one isn't adult when it's grown again.
- The pieces are refused if they're too many, or if one has a tempo out of range, too many rows, two
  rows for a creature, or a row with no voice on.

## Known limits

- Stet's pages are experimental, and this one has been tried only in Chromium.
- Nobody has listened to the voices' balance. Measured with A-weighting at level 4, the bass is 1 dB
  above the strings, and all eight are within 10 dB.
- A hidden tab slows if the worker's script can't load, since the page's own timers then keep the beat.
- A page that's frozen outright has a long stall. A phone or a battery saver may do that to a hidden
  tab, and a laptop does when it sleeps.
- A phone may close the tab without asking, so copy a link to keep a growth that's half done.
- While one finger holds a fader, a second may not work Play or Step, so use Hold for that.
- A song that no single hold reaches may be numbered differently in another browser.
- A cut or a change in an older link can't always be seen, so it may grow another song.
- A rested creature that sings in every bar of a loop lasts for 2¼ minutes at most.
- The largest piece takes 25 to 45 seconds to record.
- Undo may bring several rows back in another order.
- If two tabs save within a few milliseconds, the browser may lose one change. That can cost the noise
  of a beat that meets a press, one of two songs that hatch at once, or a press that's made just as a
  link opens in another tab.
- What a crash took comes back a moment after the page opens, over anything saved in that moment. If
  the browser's database stalls for 20 seconds, the next save builds on what the crash left.
- A version of the page from before the Stage drops the moment of keeping when it saves the nest, and
  so hides the rows of creatures that were kept since.
- A save that's edited by hand gets only the checks above. Two eggs of one name are let through, and so
  is an enormous next id, though the very largest makes Keep fail.

## The code

`stet release` writes the site to site/dist. The source is in site/src:
- rules/ has the pure rules and their claims. Start from wiring.stet and growth.stet.
- state/ has what the page remembers and does. metronome.stet keeps every beat, on a worker since a
  browser slows a hidden tab's timers. saves.stet opens the saves, and tally.stet counts the noise.
- views/ has what the page shows. Read stray_presses.stet before you add a control to the desk.
- sound/ has the score, the instruments and the recorder.

Tests lie beside what they test, and share steps.tests and rules/samples.tests. A page test can't have
a worker, so its `with` line needs `Timekeeper = NoWorker {}`. The scripts in test/ try what a page
test can't, such as real sound, real presses, late timers, hidden tabs and crashes, and each begins by
saying what it covers. slow/hidden_for_long.py takes over two minutes, so it's run by hand.

Stet has no signal that it has put back what a crash took. The page waits for a read of a stored file,
which Stet queues behind that. Stet's guides don't promise that order, so test/crash.py checks it.

The page uses Stet's look, icons, tabs, dialogs, menus, toasts, tooltips, shortcuts and list keys. The
keys 1 to 8 are handled by hand, since widgets/shortcuts doesn't report a key's release. The faders
aren't range inputs, since a press has to hold one where it is. The crossing's genes and a piece's rows
aren't an extra/data_table, since they're switches, with nothing to sort or filter. Removing a row is
undone from a toast and not by extra/undo, whose whole earlier copy would erase later edits.
