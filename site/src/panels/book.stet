// The two pages that open over the chart: the register of polders, and the instructions.
import fields
import icons { Icon }
import extra/data_table
import widgets/dialog
import widgets/shortcuts
import ../commands
import ../leaves
import ../words
import ./naming

pub data Row {
  number: Size,
  name: Text,
  year: Int,
  acres: Int,
  field_count: Int,
  harvest: Int,
  sill: Int,
}

pub Row is fields.Fields

pub view RegisterPage() {
  var being_named: Row? = none

  live rows = leaves.coast.register.polders.map(polder => Row {
    number: polder.deed.number,
    name: polder.deed.name(),
    year: polder.deed.year,
    acres: polder.cells.size,
    field_count: polder.drains.fields.size,
    harvest: polder.harvest(leaves.coast.register.history, leaves.coast.weather.year()),
    sill: polder.sill(leaves.coast.land),
  })

  live columns = [
    data_table.column("name", "Polder", width: 250),
    data_table.column("year", "Diked", width: 90),
    data_table.column("acres", "Acres", width: 90, numeric: true),
    data_table.column("field_count", "Fields", width: 90, numeric: true),
    data_table.column("harvest", "Loads a year", numeric: true),
    data_table.column("sill", "Floods at", width: 90, numeric: true),
  ]

  live table = data_table.table(@rows, row => "{row.number}", @columns, is_paged: false)

  <BookPage title="Register of polders">
    <data_table.Table
      table={@table}
      label="Polders"
      empty="The sea has it all."
      style.max-height="60vh"
    >
      view cell(row, field) {
        match field {
          "name" => <span class="named">
            <span>{row.name}</span>
            if not leaves.is_open {
              <button
                class="ghost icon"
                aria-label="Rename {row.name}"
                on.click={@being_named = row}
              >
                <Icon name={icons.pen_line}/>
              </button>
            }
          </span>
          "year" => "{row.year}"
          "sill" => <span class.alarm={row.sill <= leaves.coast.weather.storm.height}>
            {words.meters(row.sill)}
          </span>
          else => "{@table.cell_text(row, field)}"
        }
      }
    </data_table.Table>
  </BookPage>
  if @being_named is some(row) {
    <naming.Form number={row.number} name={row.name} on.close={@being_named = none}/>
  }
}

pub view HelpPage() {
  <BookPage title="How to win land">
    <p>
      <b>"Drag to draw a dike. "</b>
      "Close a ring, or run it from shore to shore, and the land inside is drained and farmed."
    </p>
    <p>
      <b>"Harvests pay for clay. "</b>
      "Green marsh pays four times as much as bare flats, and takes less clay to dike. It creeps "
      "out wherever the water is sheltered, so each dike prepares the ground for the next."
    </p>
    <p>
      <b>"Storm tides grow higher. "</b>
      "A flood spoils the next harvest, and one that stands 0.7 m over a dike tears a gap in it. "
      "A dike that's two cells thick is topped, but never torn. "
      "To raise a dike, choose a taller kind and draw along it."
    </p>
    <p>
      <b>"Old dikes can be dug away "</b>
      "for their clay, but they're all that stops a flood from running on inland."
    </p>
    <p>
      <b>"Name the land that you win. "</b>
      "Open the register of polders, and press the pen beside a name to put your own on the chart."
    </p>
    <p>
      <b>"The atlas has a leaf for each year. "</b>
      "Open it to see how the coast grew, to go on from an earlier year, or to save a copy and "
      "carry it away. The browser keeps the game between visits."
    </p>
    <p>"Scroll or pinch to zoom. Drag with two fingers or the right button to move the chart."</p>
    <shortcuts.Sheet commands={commands.in_play}/>
    <h3>"In the atlas"</h3>
    <shortcuts.Sheet commands={commands.in_atlas}/>
  </BookPage>
}

// An Escape that's still held from leaving a name mustn't go on to close the register.
view BookPage(title: Str, children: view()) {
  <dialog.Dialog
    class="book-page"
    aria-label={title}
    on.close={commands.close_page()}
    on.keydown.escape={if event.repeat { event.prevent_default() }}
  >
    <header>
      <h2>{title}</h2>
      <button class="ghost" on.click={commands.close_page()}>"Close"</button>
    </header>
    children()
  </dialog.Dialog>
}
