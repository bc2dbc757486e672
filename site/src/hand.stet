// What the player's hand is doing: drawing with a tool, or moving the chart.
import shading { Vec2 }
import extra/gestures { Motion }
import ./game
import ./leaves
import ./rules/draft { Draft }
import ./rules/land { Job }
import ./viewport { Viewport }

// A stroke keeps a point for every so many cells, which irons out the shaking of a hand.
const point_spacing: F32 = 1.5

pub var tool: Job? = Job.build(:summer)

// With no tool, or in the atlas, a drag moves the chart.
pub live can_draw = @tool is not none and not leaves.is_open

pub var window = Viewport(1.0, 1.0)
pub var plan = Draft {}

// Where the pointer is in the window, in pixels.
pub var pointer: (F64, F64)? = none

var path: List<Vec2> = []
var pointers = gestures.Pointers.new()

// The dikes may change under a hand that's holding still.
task follow_the_dikes {
  restart on game.coast.revision

  if @path.size > 1 { work_out_plan() }
}

pub fn choose(job: Job?) {
  @tool = job
  if @path.size > 1 { work_out_plan() }
}

pub fn move_chart(motion: Motion) {
  game.note_attention()
  @window.follow(motion)
}

// In the atlas, left and right turn the leaves, and move the chart only with Shift.
pub fn press_key(event: KeyEvent) {
  if leaves.is_open and event.key is "ArrowLeft" | "ArrowRight" and not event.shift { return }
  if gestures.key(event, @window.width, @window.height) is some(motion) { move_chart(motion) }
}

pub fn fit_window() {
  (width, height) = Window.size()
  if (F64(width), F64(height)) == (@window.width, @window.height) { return }
  @window = Viewport(F64(width), F64(height), focus: center_of_interest().x)
}

fn center_of_interest() -> Vec2 {
  if game.example is some(example) and example.posts is [first, .., last] {
    return first.place.mix(last.place, 0.5)
  }

  @window.place_at(@window.width / 2.0, @window.height / 2.0)
}

// A second finger or another button moves the chart, and drops the stroke that was begun.
pub fn press(event: PointerEvent) {
  game.note_attention()
  @pointers.press(event)
  @pointer = (event.x, event.y)
  drop_stroke()
  if event.button == 0 and @pointers.count() == 1 and @can_draw {
    @path = [@window.place_at(event.x, event.y)]
  }
}

pub fn move(event: PointerEvent) {
  @pointer = (event.x, event.y)
  motion = @pointers.move(event) else return
  if @path.is_empty() { move_chart(motion) } else { draw_to(@window.place_at(event.x, event.y)) }
}

// Orders the plan that's on show. A tap builds nothing, so that a finger can ask about a place.
pub fn lift(event: PointerEvent) {
  is_tap = @pointers.lift(event)
  if not is_tap { game.order(@plan.posts) }
  drop_stroke()
}

pub fn cancel(event: PointerEvent) {
  @pointers.cancel(event)
  drop_stroke()
}

pub fn drop_stroke() { (@path, @plan) = ([], Draft {}) }

// The last point follows the pointer, until it's far enough from the one before to be kept.
fn draw_to(place: Vec2) {
  if @path is [.., kept, last] and (last - kept).length() < point_spacing { _ = @path.pop() }
  @path.push(place)
  work_out_plan()
}

fn work_out_plan() {
  job = @tool else return drop_stroke()
  @plan = Draft(game.coast, @path, job)
}
