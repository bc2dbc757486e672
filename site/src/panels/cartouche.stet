// The chart's title, with the year and the clay account.
import ../game

pub view Cartouche() {
  live wanted = game.coast.clay_wanted()

  <header class="panel cartouche">
    <h1>"Land " <i>"from the"</i> " Tide"</h1>
    <p class="date">
      "Anno {game.coast.weather.year()} · {game.coast.register.acres().with_commas()} acres won"
    </p>
    <dl aria-label="Loads of clay">
      <div><dt>"clay dug"</dt><dd>{game.coast.land.works.dug.with_commas()}</dd></div>
      <div><dt>"in dikes"</dt><dd>{game.coast.land.works.in_dikes().with_commas()}</dd></div>
      <div><dt>"in stock"</dt><dd>{game.coast.land.works.stock.with_commas()}</dd></div>
    </dl>
    if @wanted > game.coast.land.works.stock {
      <p class="outlook alarm">
        "{(@wanted - game.coast.land.works.stock).with_noun("load", "loads")} short. "
        <button class="link" on.click={game.pull_up_stakes()}>"Pull up the stakes"</button>
      </p>
    } else {
      <p class="outlook">"A harvest pays for {game.coast.harvest()} loads"</p>
    }
  </header>
}
