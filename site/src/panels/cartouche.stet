// The chart's title, with the year and the clay account.
import ../game
import ../leaves

pub view Cartouche() {
  live wanted = leaves.coast.clay_wanted()

  <header class="panel cartouche">
    <h1>"Land " <i>"from the"</i> " Tide"</h1>
    <p class="date">
      "Anno {leaves.coast.weather.year()} · {leaves.coast.register.acres().with_commas()} acres won"
    </p>
    <dl aria-label="Loads of clay">
      <div><dt>"clay dug"</dt><dd>{leaves.coast.land.works.dug.with_commas()}</dd></div>
      <div><dt>"in dikes"</dt><dd>{leaves.coast.land.works.in_dikes().with_commas()}</dd></div>
      <div><dt>"in stock"</dt><dd>{leaves.coast.land.works.stock.with_commas()}</dd></div>
    </dl>
    if @wanted > leaves.coast.land.works.stock {
      <p class="outlook alarm">
        "{(@wanted - leaves.coast.land.works.stock).with_noun("load", "loads")} short. "
        if not leaves.is_open {
          <button class="link" on.click={game.pull_up_stakes()}>"Pull up the stakes"</button>
        }
      </p>
    } else {
      <p class="outlook">"A harvest pays for {leaves.coast.harvest()} loads"</p>
    }
  </header>
}
