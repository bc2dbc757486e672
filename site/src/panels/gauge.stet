// A tide gauge, marked with the three heights of dike, and the forecast of the next storm.
import ../leaves
import ../rules/land { Grade }
import ../words

pub view Gauge() {
  live tide = leaves.coast.weather.tide()
  live storm = leaves.coast.weather.storm
  live threatened = leaves.coast.threatened()

  <aside class="panel gauge" aria-label="The tide">
    <div class="staff" aria-hidden="true">
      <div class="water" style.height="{percent_up(@tide)}%"></div>
      for grade in Grade.all {
        <div class="swatch {grade.name}" style.bottom="{percent_up(grade.crest)}%"></div>
      }
      <div class="foretold" style.bottom="{percent_up(@storm.height)}%"></div>
    </div>
    <div>
      <p class="tide">"Tide {words.meters(@tide)}"</p>
      <p class="storm">"Storm tide of " <b>{words.meters(@storm.height)}</b> " in {@storm.year}"</p>
      if @threatened.is_empty() {
        <p class="outlook">"No polder is in danger"</p>
      } else {
        <p class="outlook alarm">"Enough to flood {words.polders(@threatened)}"</p>
      }
    </div>
  </aside>
}

// The staff runs from a little under low water to a little over a sea wall.
fn percent_up(centimeters: Int) -> F64 { F64(centimeters + 120) / 6.2 }
