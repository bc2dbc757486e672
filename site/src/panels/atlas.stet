// What lies over the chart while the atlas is open.
import icons { Icon }
import uploads
import ../commands
import ../copies
import ../game
import ../leaves
import ./toolbar { Tool }

// The leaf's title, and the news that led up to it.
pub view Heading(year: Int, news: [Text]) {
  live first = game.annals.first_year()

  <section class="panel heading" aria-label="This leaf" aria-live="polite">
    <p class="folio">
      "The atlas · leaf {year + 1 - @first} of {game.annals.last_year() + 1 - @first}"
    </p>
    <h2>"The coast as it was in {year}"</h2>
    if news.is_empty() {
      <p class="outlook">"No news from {year - 1}"</p>
    } else {
      <p class="outlook">"News from {year - 1}"</p>
      <ol>
        for k, text in news key k { <li>{text}</li> }
      </ol>
    }
  </section>
}

// It takes the toolbar's place.
pub view Bar(year: Int) {
  live first = game.annals.first_year()
  live last = game.annals.last_year()

  <div class="panel toolbar atlas" role="group" aria-label="Atlas">
    <div class="turning" role="group" aria-label="Leaves">
      <Tool does={:play_leaves}>
        <Icon name={if leaves.is_playing { icons.pause } else { icons.play }}/>"Play"
      </Tool>
      <Tool does={:turn_by(-1)} aria-disabled={year == @first}>
        <Icon name={icons.chevron_left}/>
      </Tool>
      <small>"{@first}"</small>
      <input
        type="range"
        aria-label="Year"
        min={@first}
        max={@last}
        value={year}
        on.input={leaves.turn_to(value)}
      />
      <small>"{@last}"</small>
      <Tool does={:turn_by(1)} aria-disabled={year == @last}>
        <Icon name={icons.chevron_right}/>
      </Tool>
    </div>
    <div role="group" aria-label="The game">
      <button class="ghost" on.click={commands.offer_to_go_back()}>"Go on from here"</button>
      <button class="ghost" on.click={copies.save()}>"Save a copy"</button>
      <uploads.FileButton
        class="ghost"
        multiple={false}
        on.files={for file in value { copies.offer_to_open(file) }}
      >
        "Open a copy"
      </uploads.FileButton>
    </div>
    <div role="group" aria-label="The chart">
      <Tool does={:open(:register)}><Icon name={icons.book_open}/></Tool>
      <Tool does={:close_atlas}><Icon name={icons.x}/><span class="spare">"Close"</span></Tool>
    </div>
  </div>
}
