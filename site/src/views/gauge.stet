// One of a creature's meters, with a mark at the amount that's wanted.
import ../rules/care { Meter }

pub view Gauge(label: Str, meter: Meter, wanted: Int) {
  percent = care.percent(meter)

  <div class="gauge" class.low={meter < wanted} style.--wanted="{wanted * 100 / care.full}%">
    <span>{label}</span>
    <span class="bar"><span style.width="{percent}%"></span></span>
    <span class="figure">"{percent}%"</span>
  </div>
}
