// The tidal channels, which branch like trees from the gaps between the islands.
import shading { Vec2, exp, mix, noise, sqrt, vec2 }
import ./grid { Layer, cell_count, cells_near, center_of }

// A fork or a bend. `down` is the position of the next one toward the sea, `to_sea` is how far the
// water has to go, and `catchment` counts the springs that drain through it.
data Fork { place: Vec2, down: Size, to_sea: F32 = 0, catchment: F32 = 1 }

// How deep the channels cut into each cell, in centimeters.
pub fn depths(inlets: [Vec2], springs: [Vec2]) -> Layer<F32> {
  forks = network(inlets, springs)
  var cut: Layer<F32> = List.filled(cell_count, 0)
  for fork in forks { carve(edit cut, fork, forks[fork.down]) }
  cut
}

// Joins each spring to a channel that's near it and not too roundabout, working inland.
fn network(inlets: [Vec2], springs: [Vec2]) -> List<Fork> {
  var forks = List<Fork>()
  for inlet in inlets {
    mouth = forks.size
    forks.push(Fork { place: inlet - vec2(3, 13), down: mouth })
    forks.push(Fork { place: inlet, down: mouth })
    forks.push(Fork { place: inlet + vec2(0, 9), down: mouth + 1 })
  }

  for place in springs.sorted_by(
    spring => inlets.map(inlet => hundredths((inlet - spring).length())).min() else 0
  ) {
    detours = forks.map(fork => hundredths((fork.place - place).length() + fork.to_sea * 0.45))
    down = detours.find(detours.min() else continue) else continue
    forks.push(Fork {
      place,
      down,
      to_sea: forks[down].to_sea + (forks[down].place - place).length(),
    })
  }

  for k in reverse 0..forks.size {
    if forks[k].down != k { forks[forks[k].down].catchment += forks[k].catchment }
  }

  forks
}

fn hundredths(length: F32) -> Int { (length * 100).to_int_clamped() }

fn Fork.width(self) -> F32 { 0.45 + 0.21 * sqrt(@catchment) }

fn carve(edit cut: Layer<F32>, from: Fork, to: Fork) {
  steps = ((to.place - from.place).length() * 3).to_int_clamped(1, 1000)
  for step in 0..=steps {
    progress = F32(step) / F32(steps)
    middle = meander(from.place.mix(to.place, progress))
    width = mix(from.width(), min(to.width(), from.width() * 1.4), progress)
    for cell in cells_near(middle, width * 2.4) {
      across = (center_of(cell) - middle).length() / width
      cut[cell] = max(cut[cell], (25 + width * 85) * exp(-across * across))
    }
  }
}

// Bends the whole map a little, so that straight reaches wind and still meet at their forks.
fn meander(place: Vec2) -> Vec2 {
  place + (vec2(noise(place / 5), noise(place / 5 + 50)) - 0.5) * 5
}
