// Draws a run of mixes as eight lanes, one above another. A beat is one unit wide.
import ../rules/growth { Song }
import ../rules/parts { Part }
import ../rules/wiring { Gene, Level, Mix, gene_count }

// A level is one unit high, which leaves a gap above a lane that's full.
pub const lane_height = 9
pub const height = lane_height * gene_count

pub fn lane_top(gene: Gene) -> Int { gene * lane_height }

pub fn level_y(gene: Gene, level: Level) -> Int { lane_top(gene) + lane_height - level }

// The outline of one gene's levels, as an SVG path.
fn outline(mixes: [Mix], gene: Gene) -> Text {
  steps = mixes.map(mix => "V{level_y(gene, mix[gene])}h1").join("")
  "M0 {level_y(gene, 0)}{steps}V{level_y(gene, 0)}z"
}

expect outline([[0, 2, 0, 0, 0, 0, 0, 0], [0, 7, 0, 0, 0, 0, 0, 0]], 1) == "M0 18V16h1V11h1V18z"

pub view Lanes(mixes: [Mix]) {
  for part in Part.all {
    <path class="lane" d={outline(mixes, part.gene())} fill={part.color}/>
  }
}

// Every thumbnail has the same number of beats, so that a short phrase is seen to repeat.
const thumbnail_beats = 32

pub view Thumbnail(song: Song) {
  <svg
    class="thumbnail"
    viewBox="0 0 {thumbnail_beats} {height}"
    preserveAspectRatio="none"
    aria-hidden="true"
  >
    <Lanes mixes={List.filled_by(thumbnail_beats, beat => song.mixes[beat % song.mixes.size])}/>
  </svg>
}
