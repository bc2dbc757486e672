import ./coasts { coast_after }
import ./helpers { at }
import ./paths { from_the_sluice }
import ./world { World }

fn Polder.again(self) -> Polder? { restored(@plan, @deed, @outlet, @inflows) }

test "a polder is laid out again from its plan, also after its sluice has moved" {
  coast = coast_after([from_the_sluice])
  expect coast.register.polders.any(polder => polder.plan.redug is not none)
  for polder in coast.register.polders { expect polder.again() == polder }
}

test "a plan that no polder could have is refused" {
  samphire = copy World(1).register.polders[1]
  (deed, outlet, far_off) = (samphire.deed, samphire.outlet, at(5, 5))
  plan = each(
    Plan { ..samphire.plan, acres: Area([]) },
    Plan { ..samphire.plan, acres: Area(samphire.cells + [at(150, 100)]) },
    Plan { ..samphire.plan, first: Layout { outlet: far_off, creeks: Area([]) } },
    Plan { ..samphire.plan, redug: Layout { outlet: samphire.cells[0], creeks: Area([]) } },
  )

  expect restored(plan, deed, outlet, Map()) is none
  for inflow in [(far_off, Size(1)), (outlet.cell, 0), (outlet.cell, 1 << 56)] {
    expect restored(samphire.plan, deed, outlet, Map.of([inflow], it => it)) is none
  }
}
