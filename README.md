# The Mixing Desk Embryo

Breed creatures whose growing up is a piece of music. An egg has eight genes, and each is a fader on
a mixing desk that plays one synthesized voice and moves one part of the body. Inherited cables push
the faders up and down until the mix settles into a chord or a phrase, and then the egg hatches.

1. **Listen.** Press Play. The tape shows where the growth is heading.
2. **Touch.** When a fader's lamp lights, hold it for four beats to tip the creature into another
   song. Press it, latch it with Hold, or use the keys 1 to 8. You can drag it too, and pause, step
   and rewind. Most eggs have several songs to find.
3. **Tend.** Keep adults in the nest. Feed them, give them quiet, and have them sing together.
4. **Cross.** Pick a parent for each of a child's genes, and grow its egg.

A growth can be sent as a link or downloaded as a WAV file. The eggs, the nest and the songs found
are saved in the browser, but a growth that's half done isn't. Press `?` for help.

    stet run --watch    # serves it at http://127.0.0.1:8080
    stet prove          # proves the claims
    stet test           # runs the tests, some of them in Chromium
    stet release        # writes the site to site/dist

It's written in Stet, whose pages are experimental. It has been tried only in Chromium.

## The rules

**Growth.** Levels are whole numbers from 0 to 7, and every egg starts with them all at 0. A gene's
target is its own urge, plus each incoming cable's weight times the level that feeds it. On each
beat, a free fader moves one notch toward its target, and a held one is where the hand has it.

**Adulthood.** The eight levels are an embryo's full state. It's adult on the first beat that they
repeat with no touch in between, since a mix that's only held still isn't a song. The tape has 400
beats. A growth that hasn't repeated by then isn't adult, and can be rewound.

**Sensitive moments** aren't written into an egg. They're the beats at which a hold of four beats
turns out to lead to a different song.

**Care.** Food lasts 20 minutes, or 5 of singing. Rest is used up in 5 minutes of the desk or of
others' singing, even when muted, or in half that of a creature's own. It comes back in a minute of
quiet, and time with the page closed is quiet. A creature needs 10% of both to start singing, and
stops when either runs out. It never dies.

**Crossing** needs two creatures with both meters at least half full, and takes 40 points from each
meter. There's no mutation, so new wiring comes from wild eggs and from links. An egg can be grown
any number of times, and the nest keeps one creature for each of its songs.

## What's proved

- Each beat's levels follow from the last beat's, the wiring and the touches, by the rule above. So
  the same wiring and the same touches give the same levels.
- A creature is adult exactly when its full state has repeated with no touch in between, and no
  earlier repeat is missed. From then on, what it plays is what its wiring would go on to do, and
  holding a fader can't change that.
- Only an adult can be kept, and it's kept with its own wiring and touches.
- Each of a child's genes is that of the parent picked for it, and the child's wiring is the same
  whatever touches its parents had.
- An egg is laid only by two different creatures whose meters are at least half full, and a refusal
  changes nothing. That a fair crossing is accepted, and what it costs, are only tested.
- Time never feeds a creature, and only quiet rests it. A minute of quiet and two meals make any
  creature ready to cross. Deciding which time was quiet is only tested.
- A fader at 0 gives no note, and one that has just moved to any other level always gives one.

## What's only tested

- That presses, drags and keys become the right touches, including ones that are interrupted, and
  that the tape replays just what was heard.
- The sensitive moments, against growing the egg again for every hold.
- What the page shows: the faders, the tape, the cables, the songs, the meters and the crossing.
- Links, saving, damaged saves, and two tabs that share a nest. A saved creature is grown again as
  it's read, and the save is refused if it isn't adult.
- The sound. Tests read the notes that are sent to the speaker, and measure the bass's pitch and the
  peak level in a recording. Nobody has listened to it, so the voices' balance is unjudged.

If two tabs save within a few milliseconds of each other, the browser may lose one of the changes.

## The code

In site/src, rules/ has the pure rules and their claims, starting from wiring.stet and growth.stet.
state/ has what the page remembers, views/ has what it shows, and sound/ has the score and the
instruments.

It uses Stet's look, icons, tabs, dialogs, toasts, tooltips and shortcuts. The keys 1 to 8 are handled
by hand, since widgets/shortcuts doesn't report a key's release. The faders aren't range inputs, since
a press has to hold one where it is. The crossing's genes aren't an extra/data_table, since they're
eight pairs of buttons, with nothing to sort or filter.
