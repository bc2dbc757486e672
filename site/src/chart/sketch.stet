// Work that's only planned, in red ink: a dot for each stake, and hatching over the land at issue.
import gpu
import graphics { RenderPass }
import shading { Quad, Vec2, srgb, vec2 }
import ../rules/draft { Draft }
import ../rules/grid { center_of }
import ../rules/world { World }
import ./pen { Pen, paper }

pub const red_ink = srgb(0xa8321e)

pub fn draw(edit pass: RenderPass, pen: Pen, world: World, draft: Draft) {
  pass.draw_quads(
    gpu.Buffer.of((draft.gained + draft.exposed).map(center_of)),
    :alpha,
    center => Quad.square(center, 0.5),
    (pixel, _) => red_ink.with_alpha(hatching(pen, pixel.position_2d())),
  )

  stakes = world.stakes.map(stake => world.posts[stake.cell]) + draft.posts.map(post => post.place)
  pass.draw_quads(
    gpu.Buffer.of(stakes),
    :alpha,
    stake => Quad.square(stake, 0.8),
    (pixel, stake) => {
      distance = (pixel.position_2d() - stake).length()
      paper.mix(red_ink, pen.fill(distance - 0.33)).with_alpha(pen.fill(distance - 0.47))
    },
  )
}

// It's heavier than any line of the fields, so that it stands out from their strips.
pub fn hatching(pen: Pen, place: Vec2) -> F32 {
  pen.hatch(place.dot(vec2(0.707, 0.707)), 0.9, 0.25)
}
