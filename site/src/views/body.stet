// Draws a creature's body. Each gene's connections decide the shape of its part, so a child has
// a parent's ears if it has that parent's Ears gene. Each fader's level then moves that part.
import ../rules/names
import ../rules/parts { Part }
import ../rules/wiring { Mix, Wiring }

pub type Face = awake | asleep | weary

// Each part comes in three shapes. Paired parts are drawn for the right side, and mirrored.
const shapes: [[Literal; 3]; 8] = [
  [
    "M0-46C30-46 44-18 44 12C44 40 26 50 0 50S-44 40-44 12C-44-18-30-46 0-46z",
    "M0-44C28-44 47-26 47 4S30 50 0 50S-47 34-47 4S-28-44 0-44z",
    "M0-45C32-45 41-34 41-8V20C41 44 28 50 0 50S-41 44-41 20V-8C-41-34-32-45 0-45z",
  ],
  [
    "M-5-8H5V6C18 6 19 16 12 16H-5z",
    "M-4-8H4V5L17 14L7 13L3 19L-2 13L-11 15L-4 5z",
    "M-8-8H8V4C15 10 12 17 0 17S-14 10-8 4z",
  ],
  [
    "M-6-6C14 0 22-8 22-20C22-34 42-32 40-16C38 4 16 14-6 8z",
    "M-6-4L18-8L24-32L31-14L48-12L28 3L-6 9z",
    "M-6-3C8 0 16-4 21-12A12 12 0 1 1 28-6C20 5 8 9-6 7z",
  ],
  [
    "M-6 0C8-22 34-28 50-20C47-12 43-10 39-9C39-2 33 1 28 1C24 10 8 12-6 8z",
    "M-6 0C4-30 44-40 44-18C44-8 34-4 28-3C42 8 20 24-6 8z",
    "M-6 0L20-26L52-16Q38-12 38-2Q26-6 21 7Q10 0-6 8z",
  ],
  [
    "M-10 0A10 9 0 1 0 10 0A10 9 0 1 0-10 0z",
    "M-14-6Q0-3 14-6C14 14-14 14-14-6z",
    "M-13-3Q0-12 13-3Q6 11 0 11T-13-3z",
  ],
  ["M-7 8C-16-18-8-42 0-42S16-18 7 8z", "M-13 8L0-30L13 8z", "M-5 8V-3A14 14 0 1 1 5-3V8z"],
  [
    "M-14 8L-17-16L-7-7L0-26L7-7L17-16L14 8z",
    "M-6 8C-26-8-16-24-6-10C-10-32 10-32 6-10C16-24 26-8 6 8z",
    "M-10 8C-18-10-4-14-2-28C14-18 18-4 10 8z",
  ],
  [
    "M-7 0A7 7 0 1 0 7 0A7 7 0 1 0-7 0z",
    "M0-10L3-3L10 0L3 3L0 10L-3 3L-10 0L-3-3z",
    "M0-8C6-8 6-2 9 6H-9C-6-2-6-8 0-8z",
  ],
]

fn shape(wiring: Wiring, part: Part) -> Literal {
  shapes[part.gene()][names.gene_number(wiring.genes[part.gene()]) % 3]
}

// A creature's skin, and the shell of its egg, take their color from the Belly gene.
pub fn hue(wiring: Wiring) -> Int { tint(wiring, :belly) }

fn tint(wiring: Wiring, part: Part) -> Int {
  names.gene_number(wiring.genes[part.gene()]) / 3 % 360
}

// Its markings go with its Tail gene.
const markings: [Literal; 4] = [
  "M-30 14h.1M-25 25h.1M-33 27h.1M30 14h.1M25 25h.1M33 27h.1",
  "M-10-39v7M0-40v11M10-39v7",
  "M-38 12l9 2M-38 22l8 1M38 12l-9 2M38 22l-8 1",
  "M-24-29l11-2M24-29l-11-2",
]

// A creature that isn't singing holds a pose from its song, and opens its mouth only to eat.
pub fn pose(take mix: Mix, is_eating: Bool) -> Mix {
  mix[Part.throat.gene()] = if is_eating { 7 } else { 1 }
  mix
}

// This goes in an <svg>, where it fills about 200 units around the origin.
pub view Body(wiring: Wiring, mix: Mix, face: Face) {
  <g class="creature" style.--hue={hue(wiring)} style.--trim-hue={tint(wiring, :wings)}>
    <g transform="translate(36 34)"><BodyPart wiring={wiring} mix={mix} part={:tail}/></g>
    <path class="stalk" d="M-4-40C-8-84-44-92-52-66"/>
    <g transform="translate(-53 -60)"><BodyPart wiring={wiring} mix={mix} part={:lantern}/></g>
    <g transform="translate(0 -45)"><BodyPart wiring={wiring} mix={mix} part={:crest}/></g>
    for side in [1, -1] {
      <g transform="scale({side} 1)">
        <g transform="translate(38 0)"><BodyPart wiring={wiring} mix={mix} part={:wings}/></g>
        <g transform="translate(25 -35)"><BodyPart wiring={wiring} mix={mix} part={:ears}/></g>
        <g transform="translate(19 49)"><BodyPart wiring={wiring} mix={mix} part={:feet}/></g>
      </g>
    }
    <g class="torso" style.--level={mix[Part.belly.gene()]}>
      <path d={shape(wiring, :belly)}/>
      <path class="markings" d={markings[tint(wiring, :tail) % 4]}/>
      <ellipse cy="31" rx="22" ry="14" fill={Part.belly.color}/>
    </g>
    for side in [1, -1] {
      <g transform="scale({side} 1) translate(17 -14)"><Eye face={face}/></g>
    }
    <g transform="translate(0 3)"><BodyPart wiring={wiring} mix={mix} part={:throat}/></g>
  </g>
}

view BodyPart(wiring: Wiring, mix: Mix, part: Part) {
  <g class="body-part part-{part.name}" style.color={part.color} style.--level={mix[part.gene()]}>
    <path d={shape(wiring, part)}/>
  </g>
}

view Eye(face: Face) {
  <ellipse class="cheek" cx="10" cy="13" rx="6" ry="4"/>
  match face {
    :asleep => <path class="lid" d="M-7 0Q0 7 7 0"/>
    :weary => <path class="eye" d="M-7-2L7 1A7 7 0 0 1-7-2z"/>
    :awake => <g class="blink">
      <ellipse class="eye" rx="6.5" ry="8"/>
      <circle cx="-1.5" cy="-3" r="2.4" fill="white"/>
    </g>
  }
}
