// The color of the ground at each pixel, built up in layers from the flats to the upland.
import graphics { Fragment, Grid }
import shading { Rgb, Vec2 }
import ./fields { Farmland }
import ./ground { Patch }
import ./pen { Pen, on_paper }
import ./sea { Slopes, Water }
import ./sketch
import ./upland

pub fn color(
  pixel: Fragment,
  pen: Pen,
  water: Water,
  patches: Grid<Patch>,
  farmlands: [Farmland],
) -> Rgb {
  place = pixel.position_2d()
  patch = ground.sample(patches, place)
  uphill = pixel.derivative(_ => patch.inland) / pen.pixel
  slopes = Slopes {
    bed: max(pixel.derivative(_ => patch.soil.bed).length() / pen.pixel, 0.3),
    sill: max(pixel.derivative(_ => patch.soil.sill).length() / pen.pixel, 0.3),
  }

  dry = lowland(pen, place, patch, farmlands, water.warning)
  wet = water.over(dry, pen, place, patch.soil, slopes)
  on_paper(upland.over(wet, pen, place, patch.inland, uphill), place)
}

// Enclosed land is hatched if a tide as high as `warning` would flood it.
fn lowland(pen: Pen, place: Vec2, patch: Patch, farmlands: [Farmland], warning: F32) -> Rgb {
  wild = sea.flats(pen, place, patch.soil)
  if patch.zone == ground.open_zone { return wild }
  farmland = farmlands.get(patch.zone) else return fields.pasture
  danger = if patch.soil.sill < warning + 0.5 { sketch.hatching(pen, place) } else { 0 }
  farmland.color(pen, place, patch, wild).mix(sketch.red_ink, danger)
}
