# Reviews

## 2027-01-09, at 79b9eff

Two bugs were found, and neither loses saved work. All of this was on the built page, in headless
Chromium 156. Nobody listened: times are those of the notes that the page scheduled.

### What was tried

- A separate model, written from README.md, against 18 random eggs sent by link, some with 330 beats
  of touches. It then followed 3,600 random steps on the Stage, with 217 joins and 63 stranded
  playheads. The levels, the playhead and the needs agreed at every step, and the meters to a point.
- Loops in real time at five tempos, the largest piece too, with edits, a download, visits to the Nest
  and a nest of 100 creatures.
- A real mouse, keys and touch, a screen of 320 px, and odd names and tempos.
- Cut and changed links, laying an egg twice, deleting a piece in two tabs, a crash during a loop,
  full storage, a damaged nest that's put back, a hidden tab, and two tabs that play at once.

### Bugs

**1. In a hidden tab, a performance all but stops after half a minute of silence.**

- **Input:** With Zubo fed and rested, give it bar 10 alone, at tempo 120. Switch Loop on, press Play,
  and go to another tab of the browser. Use real timers, and leave out Chromium's `--mute-audio`.
- **Right answer:** Bar 10 sounds at 36, 76, 116, 156, 196 and 236 seconds, and Zubo's rest falls to
  12%. Empty bars "are played as silence, and each time round sounds like the first". That's just what
  happens if the tab stays in view, and a hidden piece with no long silence keeps time too.
- **What it did:** Bar 10 sounded at 41 seconds, and not again in four minutes. The beats slowed to
  one a second, and later to one a minute. The button still said Stop, there was no warning, and
  Zubo's rest was back at 99%.
- **With Loop off:** Give Zubo bars 1 and 20. Bar 20 is due at 76 seconds, and hadn't come at 240.
- **With Mute:** Any piece does it after 30 seconds, at its join too, and so does a singer in the
  Nest. Rest should be used up "even when muted". After four minutes every creature had 99%, under
  the words "1 creature is singing, so nobody can rest."

**2. A singer pays little more than a listener while another tab plays the desk.**

- **Input:** With Zubo's meters full, give it bars 1 to 16, at tempo 120. Press Play on the Desk in a
  second tab, and then play the piece for 30 seconds.
- **Right answer:** About 89% food and 79% rest, as with one tab. "A creature is singing in its own
  bars", and more noise can't make that cheaper.
- **What it did:** Zubo had 96% food and 88% rest, or 95% and 87% with the desk at tempo 50.

### For the owner to decide

- **Should a finger that strays during a drag switch bars that it never crossed?** At 390 px, give Miki
  bars 2 to 5 and 7 to 9. Drag from bar 2 to bar 5, dipping 23 px on the way and coming back. Bars 7, 8
  and 9 go off too, and that's saved, with no Undo. Filling in between two lines looks deliberate.
- **Is two minutes enough for a loop?** This is README.md's question. The ticket's duet stops after 128
  seconds. Pressing Play again two seconds later gives one more time round, of eight seconds. In a
  hidden tab, the warning that says why is gone after 20 seconds, so it may never be seen.
- **Should adding a row delete a piece's hidden rows?** Damage the nest, so that it starts anew and the
  duet's rows are hidden. Keep a creature, and add it to the duet. With the old nest put back by hand,
  the duet has no rows.
- **Should rows come back in their old order?** Remove six from the top down, and press the oldest Undo
  first each time. They come back whole, but in reverse.
- **Should a download's name be tidied?** A piece named "..." is saved as `wav`. One with 90 Chinese
  characters or 300 letters gives no file and no warning, though a browser with a window may ask for
  another name.
- **Does one early beat matter?** In one loop, begun just after another sound, a beat came 82 ms early.
  It wasn't at the join, and was seen only once in some 1,000 beats.

An older link that's cut short still opens with fewer touches and no warning, as README.md says.

## 2027-01-09, a second review, at 0b53260

This one looked mostly at the Desk, the Nest and crossing. Two small bugs were found, and neither loses
saved work. No code has changed since the review above, so its bugs and questions still stand. All of
this was on the built page, in headless Chromium 156, with simulated input. Nobody listened.

### What was tried

- A separate model of the desk, against 4,000 random steps in 16 growths: held keys, latches, arrows,
  mouse drags, rewinds, Erase and Undo. The levels, the beat, the lamps and hatching agreed at every
  step, and so did 111 copied links.
- Double clicks and taps at five screen sizes, two fingers at once, presses on the tape, keys in menus
  and dialogs, and a Russian keyboard.
- The longest link, and downloads of up to eight minutes, with every fader high or with six singers.
  None clipped. The desk played for 16 minutes at tempo 240 with no drift, and no growth in memory.
- Choirs of 3 to 100, and one of 12 on a processor slowed fourfold. After 30 seconds the meters were
  within two points of the rule.
- A parent released in another tab during a crossing, a frozen tab, Back after another tab's edits,
  a clock set back and forward, blocked storage, a browser with no sound, and a site without HTTPS.

### Bugs

**1. A double click on "Lay the egg" or on a creature's Replay touches a fader, and can change the song.**

- **Input:** In a window of 1280 by 900, keep Miki, Jumble and Zubo with no touches, and feed and rest
  them. Cross Miki and Jumble, with Lantern from Miki and the other seven genes from Jumble.
  Double-click "Lay the egg", and then press Play.
- **Right answer:** The child sings Silver Round, a phrase of 15 beats, as it does after a single click.
  README.md says that a child goes on the desk with no touches. The page's buttons ignore such a second
  click, as when a bar comes under the pointer after Delete.
- **What it did:** The child arrived with its Ears held, and "Tipped!". It grew Sunday Chord, with one
  touch on its tape. The second click landed on a fader at all five sizes, and so did a double tap at
  390 px. Erase touches puts it right.
- **With Replay:** Keep Jumble, and then Miki with its Crest held from beat 11 to 15. Double-click
  "Replay Miki's growth". It should grow Rainy Waltz again. Instead a tap on Feet replaced its four
  touches on the desk, with no Undo. It grew Harbor Ballad, and was offered for keeping as a new
  creature. The Miki in the nest was unharmed.

**2. With a Russian keyboard, `?` on the Desk touches a fader, and doesn't open the help.**

- **Input:** Open a link to that Miki, press Play, and type `?` during beat 3. On that layout it's Shift
  and 7, so the event has the key `?` and the code `Digit7`.
- **Right answer:** The help opens, as it does for the same key in the Nest. README.md says "Press `?`
  for help."
- **What it did:** No help opened. A tap on Crest replaced the link's four touches, with no Undo, and
  the growth headed for Harbor Ballad in place of Rainy Waltz.

### For the owner to decide

- **Should recording over touches offer Undo?** README.md says that it doesn't. Open a link to that
  Miki, click any fader once, and press Play. The sender's touches are gone, and the link has left the
  address. Erasing the same touches does offer Undo. This is also what makes both bugs above cost more.
- **Should Play and Step work while another finger holds a fader?** On a touch screen, hold one while
  paused. The page says "Play or step, to record this hold", but a second finger on either does
  nothing, since Chromium sends it no click. Latching with Hold gets round it.
- **Should a damaged nest be given back?** With one id repeated in the save, all three creatures went.
  The old text is set aside, as README.md says, but the page never mentions that, and has no way to
  fetch it. The warning goes at the next save.
