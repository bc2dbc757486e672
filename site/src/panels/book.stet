// The two pages that open over the chart: the register of polders, and the instructions.
import fields
import extra/data_table
import widgets/dialog
import widgets/shortcuts
import ../commands
import ../leaves
import ../words

pub data Entry { name: Text, year: Int, acres: Int, field_count: Int, harvest: Int, sill: Int }
pub Entry is fields.Fields

pub view RegisterPage() {
  live entries = leaves.coast.register.polders.map(polder => Entry {
    name: polder.deed.name(),
    year: polder.deed.year,
    acres: polder.cells.size,
    field_count: polder.drains.fields.size,
    harvest: polder.harvest(leaves.coast.register.history, leaves.coast.weather.year()),
    sill: polder.sill(leaves.coast.land),
  })

  live columns = [
    data_table.column("name", "Polder", width: 210),
    data_table.column("year", "Diked", width: 90),
    data_table.column("acres", "Acres", width: 90, numeric: true),
    data_table.column("field_count", "Fields", width: 90, numeric: true),
    data_table.column("harvest", "Loads a year", numeric: true),
    data_table.column("sill", "Floods at", numeric: true),
  ]

  live table = data_table.table(@entries, entry => entry.name, @columns, is_paged: false)

  <Leaf title="Register of polders">
    <data_table.Table
      table={@table}
      label="Polders"
      empty="The sea has it all."
      style.max-height="60vh"
    >
      view cell(entry, field) {
        match field {
          "year" => "{entry.year}"
          "sill" => <span class.alarm={entry.sill <= leaves.coast.weather.storm.height}>
            {words.meters(entry.sill)}
          </span>
          else => "{@table.cell_text(entry, field)}"
        }
      }
    </data_table.Table>
  </Leaf>
}

pub view HelpPage() {
  <Leaf title="How to win land">
    <p>
      <b>"Drag to draw a dike. "</b>
      "Close a ring, or run it from shore to shore, and the land inside is drained and farmed."
    </p>
    <p>
      <b>"Harvests pay for clay. "</b>
      "Green marsh pays four times as much as bare flats, and takes less clay to dike. It creeps "
      "out wherever the water is sheltered, so each dike prepares the ground for the next."
    </p>
    <p>
      <b>"Storm tides grow higher. "</b>
      "A flood spoils the next harvest, and one that stands 0.7 m over a dike tears a gap in it. "
      "A dike that's two cells thick is topped, but never torn. "
      "To raise a dike, choose a taller kind and draw along it."
    </p>
    <p>
      <b>"Old dikes can be dug away "</b>
      "for their clay, but they're all that stops a flood from running on inland."
    </p>
    <p>
      <b>"The atlas has a leaf for each year. "</b>
      "Open it to see how the coast grew, to go on from an earlier year, or to save a copy and "
      "carry it away. The browser keeps the game between visits."
    </p>
    <p>"Scroll or pinch to zoom. Drag with two fingers or the right button to move the chart."</p>
    <shortcuts.Sheet commands={commands.in_play}/>
    <h3>"In the atlas"</h3>
    <shortcuts.Sheet commands={commands.in_atlas}/>
  </Leaf>
}

view Leaf(title: Str, children: view()) {
  <dialog.Dialog class="leaf" aria-label={title} on.close={commands.close_page()}>
    <header>
      <h2>{title}</h2>
      <button class="ghost" on.click={commands.close_page()}>"Close"</button>
    </header>
    children()
  </dialog.Dialog>
}
