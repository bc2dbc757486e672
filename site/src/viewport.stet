// The part of the map that the window shows. Zoomed out, it shows the map's whole height, with
// blank paper on either side if the window is very wide.
import shading { Camera2d, Vec2, vec2 }
import extra/gestures { Motion, Placement }
import ./rules/grid { columns, rows }

const most_zoom = 5.0

// Sizes are in CSS pixels, and the placement's scale is the size of a cell.
pub type Viewport { pub readonly width: F64, pub readonly height: F64, placement: Placement }

// Begins zoomed out. A narrow window is centered on the column `focus`.
pub fn Viewport.new(width: F64, height: F64, focus: F32 = columns / 2) -> Viewport {
  var viewport = Viewport {
    width: max(width, 1.0),
    height: max(height, 1.0),
    placement: Placement {},
  }

  scale = viewport.least_scale()
  viewport.placement = Placement { x: width / 2.0 - F64(focus) * scale, scale }
  viewport.keep_on_the_map()
  viewport
}

fn Viewport.least_scale(self) -> F64 { @height / rows }

pub fn Viewport.follow(edit self, motion: Motion) {
  least = @least_scale()
  @placement.follow(motion, min_scale: least, max_scale: least * most_zoom)
  @keep_on_the_map()
}

fn Viewport.keep_on_the_map(edit self) {
  spare = @width - columns * @placement.scale
  @placement.x = if spare > 0.0 { spare / 2.0 } else { min(max(@placement.x, spare), 0.0) }
  @placement.y = min(max(@placement.y, @height - rows * @placement.scale), 0.0)
}

pub fn Viewport.place_at(self, x: F64, y: F64) -> Vec2 {
  (across, down) = @placement.point_under(x, y)
  vec2(F32(across), F32(down))
}

pub fn Viewport.camera(self) -> Camera2d {
  top_left = @place_at(0.0, 0.0)
  Camera2d { top_left, size: @place_at(@width, @height) - top_left }
}
