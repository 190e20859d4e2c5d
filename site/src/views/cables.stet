// The patch bay, where each inherited connection is a cable from one channel to another.
import ../rules/parts { Part }
import ../rules/wiring { Gene, Inputs, Mix, Weight, Wiring, gene_count, top_level }

const channel_width = 100.0
const jack_y = 66.0

data Cable { source: Gene, target: Gene, weight: Weight, plug_x: F64 }

fn outlet_x(gene: Gene) -> F64 { F64(gene) * channel_width + 18.0 }

fn sources(inputs: Inputs) -> List<Gene> {
  Part.all.map(part => part.gene()).filter(source => inputs.weights[source] != 0)
}

// A channel's plugs are spread out to the right of its outlet.
fn cables(wiring: Wiring) -> List<Cable> {
  var all = List<Cable>()
  for target in 0..gene_count {
    inputs = wiring.genes[target]
    plugged = sources(inputs)
    gap = 60.0 / F64(max(plugged.size, 3))
    for place, source in plugged {
      plug_x = outlet_x(target) + 24.0 + gap * F64(place)
      all.push(Cable { source, target, weight: inputs.weights[source], plug_x })
    }
  }

  all
}

// A longer cable arches higher.
fn Cable.path(self) -> Text {
  from = outlet_x(@source)
  top = jack_y - 26.0 - (from - @plug_x).abs() * 0.075
  "M{from} {jack_y}C{from} {top} {@plug_x} {top} {@plug_x} {jack_y}"
}

// Lists the parts that push in one direction, as in "Feet and Tail (strongly)".
fn pushers(inputs: Inputs, direction: Int) -> Text {
  sources(inputs)
    .filter(source => inputs.weights[source] * direction > 0)
    .map(source => {
      strength = if inputs.weights[source].abs() == 2 { " (strongly)" } else { "" }
      "{parts.of(source).label}{strength}"
    })
    .join(" and ")
}

pub fn describe(wiring: Wiring, part: Part) -> Text {
  inputs = wiring.genes[part.gene()]
  (raisers, suppressors) = (pushers(inputs, 1), pushers(inputs, -1))
  match (raisers.is_empty(), suppressors.is_empty()) {
    (true, true) => "{part.label}: nothing pushes it."
    (false, true) => "{part.label}: raised by {raisers}."
    (true, false) => "{part.label}: suppressed by {suppressors}."
    (false, false) => "{part.label}: raised by {raisers}, suppressed by {suppressors}."
  }
}

// A cable is as bright as the gene that feeds it. Those into the chosen part stand out.
pub view Cables(wiring: Wiring, mix: Mix, chosen: Part?) {
  <div class="bay">
    <p class="caption">
      if chosen is some(part) {
        {describe(wiring, part)}
      } else {
        "Solid cables raise a gene, and dashed ones suppress it."
      }
    </p>
    <svg viewBox="0 0 800 78" aria-hidden="true" class.choosing={chosen is not none}>
      for cable in cables(wiring) key "{cable.source} {cable.target}" {
        <g
          class="cable"
          class.suppresses={cable.weight < 0}
          class.chosen={chosen?.gene() == cable.target}
          style.color={parts.of(cable.source).color}
          style.--signal={F64(mix[cable.source]) / F64(top_level)}
        >
          <path d={cable.path()} stroke-width={F64(cable.weight.abs()) * 1.4}/>
          <circle cx={cable.plug_x} cy={jack_y} r="7.5"/>
          <text x={cable.plug_x} y={jack_y + 4.0}>
            if cable.weight > 0 { "+" } else { "−" }
          </text>
        </g>
      }
      for part in Part.all {
        <circle class="outlet" cx={outlet_x(part.gene())} cy={jack_y} r="6" stroke={part.color}/>
      }
    </svg>
  </div>
}
