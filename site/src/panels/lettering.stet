// The names on the chart. They're text that lies over the canvas, in the map's own units.
import shading { Vec2, vec2 }
import ../chart/labels
import ../chart/scenery
import ../game
import ../hand
import ../leaves
import ../rules/polder { Polder }

const village_names: List<Text> = ["Westerwick", "Aldham", "Saltcote", "Eastry"]
const island_names: List<Text> = ["Seal Holm", "Middle Eye", "Tern Holm"]

// Closing the atlas puts the game's own names back, and this leaves time for them to be drawn.
const time_to_put_back = 500ms

// It catches up with `leaves.return_count` once that time has passed.
var settled_count = 0
live is_putting_back = @settled_count != leaves.return_count

// A new polder's name waits for its fields. On a leaf, or on coming back to a game, they're sown.
live are_names_at_once = leaves.is_open or @is_putting_back or game.has_note

task put_names_back {
  run while @is_putting_back
  restart on leaves.return_count

  await sleep(time_to_put_back)
  @settled_count = leaves.return_count
}

pub view Lettering() {
  live camera = hand.window.camera()
  live terrain = leaves.coast.terrain
  live sluices = labels.sluices_in(leaves.coast.register)

  <svg
    class="lettering"
    class.at-once={@are_names_at_once}
    aria-hidden="true"
    viewBox="{@camera.top_left.x} {@camera.top_left.y} {@camera.size.x} {@camera.size.y}"
  >
    <text class="sea" x="82" y="10">"THE GREY SEA"</text>
    for k, green in scenery.villages(@terrain) key k {
      <text class="village" transform={set_at(green + vec2(0, 3.7), 0)}>{village_names[k]}</text>
    }
    for k, island in @terrain.islands key k {
      <text class="island" transform={set_at(island.center + vec2(1.5, 0.5), island.tilt)}>
        {island_names[k]}
      </text>
    }
    <Names polders={leaves.coast.register.polders} sluices={@sluices}/>
    <g class="drowned">
      <Names polders={leaves.coast.register.drowned} sluices={@sluices} are_drowned={true}/>
    </g>
  </svg>
}

view Names(polders: [Polder], sluices: [Vec2], are_drowned: Bool = false) {
  for polder in polders key polder.deed.number {
    lines = labels.of_polder(polder, sluices, is_drowned: are_drowned)
    if lines.is_empty() { continue }
    <g class="polder">
      for k, line in lines key k {
        slant = line.along.y.atan2(line.along.x)
        <text transform={set_at(line.place, slant)} style.font-size="{line.size}px">
          {line.text}
        </text>
      }
    </g>
  }
}

fn set_at(place: Vec2, radians: F32) -> Text {
  "translate({place.x.to_fixed(1)} {place.y.to_fixed(1)}) rotate({(radians * 57.3).to_fixed(1)})"
}
