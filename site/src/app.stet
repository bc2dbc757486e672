// The page: it finds a GPU, and then moves the game on and draws it at each frame.
import browser
import gpu
import graphics
import extra/gestures
import widgets/dialog
import widgets/shortcuts
import widgets/toasts
import widgets/tooltips
import ./chart/chart { Chart }
import ./commands
import ./game
import ./hand
import ./keeper
import ./leaves
import ./panels/atlas
import ./panels/book
import ./panels/cartouche { Cartouche }
import ./panels/gauge { Gauge }
import ./panels/lettering { Lettering }
import ./panels/rival
import ./panels/toolbar { Toolbar }
import ./rules/draft { Draft }
import ./rules/grid
import ./tabs
import ./words

// One game takes another's place only if the player has agreed.
claim before game.take_up(_) {
  dialog.confirm returned true or tabs.players_choice returned :kept_game
}

// Only the keeper writes over the kept game, and only the player can have it give up a rival.
claim never uses Storage.set except [keeper.keep]
claim before keeper.settle() { tabs.players_choice returned _ }

var screen: HTMLCanvasElement? = none
var has_gpu: Bool? = none

// A browser may take its GPU away, as after a long sleep, and then have none for a while.
task find_gpu {
  loop {
    @has_gpu = await gpu.start()
    if @has_gpu == true {
      await gpu.lost()
      @has_gpu = none
    }

    await sleep(2s)
  }
}

task play {
  run while @has_gpu == true and @screen is some(canvas)
  restart on game.edition

  var drawing = Chart(game.coast), drawn_leaf: Int? = none
  if game.is_resumed { drawing.finish_fields(game.coast) }
  var last_frame = await Window.next_frame()
  loop {
    now = await Window.next_frame()

    // A hidden tab gets no frames, so the gap is limited.
    seconds = min((now - last_frame) / 1000.0, 0.25)
    last_frame = now
    hand.fit_window()
    graphics.resize_to_display(canvas)
    if commands.open_page is none and not leaves.is_open { game.pass_time(seconds) }
    if drawn_leaf != leaves.open_at?.year {
      drawn_leaf = leaves.open_at?.year
      drawing.turn_to(leaves.coast)
    }

    drawing.follow(leaves.coast, F32(seconds))
    drawing.draw(canvas, hand.window.camera(), leaves.coast, draft_to_show(now))
  }
}

// The player's own stroke, or else the example, which draws itself over and over.
fn draft_to_show(milliseconds: F64) -> Draft {
  if hand.plan.posts.is_empty() and not leaves.is_open and game.example is some(example) {
    example.so_far((milliseconds / 35.0).to_int_clamped().floor_mod(example.posts.size + 110))
  } else {
    hand.plan
  }
}

view Page() {
  var keys = shortcuts.Listener()

  fn press_key(event: KeyEvent) {
    chosen = commands.for_key(edit @keys, event) else return

    // A key that has closed the atlas mustn't go on to open it again, or to pull up the stakes.
    if event.repeat and chosen is :open_atlas | :close_atlas | :pull_up_stakes { return }
    commands.run(chosen)
  }

  <main class.past={leaves.is_open} on.keydown={press_key(event)}>
    <canvas
      id="chart"
      role="img"
      aria-label={
        if leaves.is_open {
          "A leaf of the atlas."
        } else {
          "A chart of a tidal coast. Drag across it to draw a dike."
        }
      }
      class.moving={not hand.can_draw}
      tabindex="0"
      autofocus
      on.keydown={hand.press_key(event)}
      on.mount={@screen = element}
      on.pointerdown={hand.press(event)}
      on.pointermove={hand.move(event)}
      on.pointerup={hand.lift(event)}
      on.pointercancel={hand.cancel(event)}
      on.wheel.prevent={hand.move_chart(gestures.wheel(event, always_zooms: true))}
      on.contextmenu.prevent={}
    ></canvas>
    if @has_gpu == true { <Lettering/> }
    <Cartouche/>
    <Gauge/>
    if leaves.open_at is some(leaf) {
      <atlas.Bar year={leaf.year}/>
      <div class="masthead">
        <atlas.Heading year={leaf.year} news={leaf.news}/>
        <Caption/>
      </div>
    } else {
      <Toolbar/>
      if game.has_note { <div class="masthead"><Note/><Caption/></div> } else { <Caption/> }
    }
    <Estimate/>
    if commands.open_page == :register { <book.RegisterPage/> }
    if commands.open_page == :help { <book.HelpPage/> }
    <dialog.ConfirmDialog/>
    if keeper.rival is some(kept) { <rival.Question kept_year={kept.year}/> }
    <toasts.ToastList/>
    <tooltips.Tooltips/>
    if @has_gpu == false { <p role="alert" class="slip">"This page needs WebGPU."</p> }
  </main>
}

view Note() {
  <div class="panel note" role="status">
    <p>"Here is your coast as it stood in {game.coast.weather.year()}. The clock is stopped."</p>
    <button class="primary" on.click={commands.run(:pause)}>"Go on"</button>
  </div>
}

// Follows the pointer while a stroke is being drawn.
view Estimate() {
  if hand.pointer is some((x, y)) and not hand.plan.posts.is_empty() {
    left = max(min(x, hand.window.width - 130.0), 130.0)
    <output class="slip estimate" style.left="{left}px" style.top="{y}px">
      {words.estimate(hand.plan)}
    </output>
  }
}

// Says how to begin, and after that what's under the pointer. A polder that the player has named
// answers even before then.
view Caption() {
  live cell = hand.pointer.map(((x, y)) => grid.cell_under(hand.window.place_at(x, y)))
  live is_named =
    @cell is some(cell) and game.coast.register.polder_at(cell)?.deed.own_name is not none

  if game.example is not none and not leaves.is_open and not @is_named {
    <p class="slip caption">
      <b>"Drag to draw a dike"</b>
      " round some green marsh, from shore to shore, as the red dots show."
    </p>
  } else if @cell is some(cell) {
    <p class="slip caption">{words.describe(leaves.coast, cell)}</p>
  }
}
