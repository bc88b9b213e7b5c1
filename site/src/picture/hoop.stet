// An errand's hoop, with a lamp on its rim for each bead that's wanted.
import math { tau }
import shading { direction, rgb, saturate }
import ../errands { Attempt, hoop_radius }
import ./beadwork
import ./marks { Outline, ring }

const gold = rgb(1, 0.72, 0.2)

pub fn outlines(attempt: Attempt) -> List<Outline> {
  // The rim thickens for as long as the beads are held.
  width = 0.5 + 0.8 * saturate(attempt.progress())
  rim = Outline { ..ring(attempt.errand.hoop(), hoop_radius, gold.opaque()), width }
  rays(attempt) + lamps(attempt) + [rim]
}

fn lamps(attempt: Attempt) -> List<Outline> {
  errand = attempt.errand
  List.filled_by(errand.wanted, k => {
    angle = (F32(k) - F32(errand.wanted - 1) / 2) * 0.25 - tau / 4
    at = errand.hoop() + direction(angle) * (hoop_radius + 2)
    (radius, width): (F32, F32) = if k < attempt.in_hoop { (0, 1.6) } else { (0.7, 0.2) }
    Outline { ..ring(at, radius, beadwork.color_of(errand.cargo).opaque()), width }
  })
}

// A burst of rays flies out from the hoop when the errand is done.
fn rays(attempt: Attempt) -> List<Outline> {
  age = (attempt.progress() - 1) / 1.5
  if not 0 < age < 1 { return [] }
  List.filled_by(28, k => {
    outward = direction(F32(k) * tau / 28)
    from = attempt.errand.hoop() + outward * (hoop_radius + age.sqrt() * F32(14 + k % 2 * 10))
    Outline {
      from,
      to: from + outward * (5 * (1 - age)),
      width: 0.4,
      color: gold.with_alpha(1 - age),
    }
  })
}
