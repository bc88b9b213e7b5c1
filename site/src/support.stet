// Decides which beads have fallen, by what holds each one up. Plates and beads are slippery, so a
// steep slope holds nothing by itself: a bead that stays against one is kept there by the sound.
import shading { Vec2, vec2 }
import ./beads { Bead }
import ./chamber
import ./motion { bead_radius, is_in_tray, touching }
import ./rig { Reflector, Rig, plate_radius }
import ./sound

// The cosine of 45 degrees, which is the steepest slope that a bead can lie on.
const least_levelness: F32 = 0.707

// In radians. Two surfaces that are closer than this to parallel make a slot, and not a wedge.
const narrowest_wedge: F32 = 0.001

// `normal` points the way that a bead is pushed. `neighbor` is none for a plate or a wall.
data Contact { normal: Vec2, neighbor: Int? = none }

// `pairs` has to include every two beads that touch.
pub fn which_are_fallen(beads: [Bead], pairs: [(Int, Int)], rig: Rig) -> List<Bool> {
  contacts = find_contacts(beads, pairs, rig.reflectors)

  // The beads of an arch all hold each other up, so none of them could be found first. This starts
  // with every bead instead, and strikes off those that float.
  var fallen = List.filled(beads.size, true)
  strike_unsupported(edit fallen, beads, contacts)
  for index, bead in beads {
    if fallen[index] and is_borne_by_sound(bead, contacts[index], rig) { fallen[index] = false }
  }

  strike_unsupported(edit fallen, beads, contacts)
  fallen
}

fn strike_unsupported(edit fallen: [Bool], beads: [Bead], contacts: [List<Contact>]) {
  loop {
    var has_changed = false
    for index, bead in beads {
      if fallen[index] and not is_in_tray(bead) and not is_supported(contacts[index], fallen) {
        fallen[index] = false
        has_changed = true
      }
    }

    if not has_changed { return }
  }
}

fn is_supported(contacts: [Contact], fallen: [Bool]) -> Bool {
  for contact in contacts {
    if not contact.is_firm(fallen) { continue }
    if contact.is_underneath() { return true }
    if contacts.any(other => other.is_firm(fallen) and is_wedge(contact, other)) { return true }
  }

  false
}

// A bead that hangs in a trap may just brush what's below it, and the sound would then bear it a
// little lower too. That says nothing of a bead that's pinned under another.
fn is_borne_by_sound(bead: Bead, contacts: [Contact], rig: Rig) -> Bool {
  if is_in_tray(bead) or contacts.any(contact => contact.is_overhead()) { return false }
  -sound.force_at(rig, bead.at + vec2(0, touching)).y >= F32(bead.material.mass)
}

fn Contact.is_firm(self, fallen: [Bool]) -> Bool { @neighbor.map(index => fallen[index]) else true }
fn Contact.is_underneath(self) -> Bool { -@normal.y >= least_levelness }
fn Contact.is_overhead(self) -> Bool { @normal.y >= least_levelness }

// Whether the things on a bead's two sides close in below it.
fn is_wedge(left: Contact, right: Contact) -> Bool {
  left.normal.x > 0 > right.normal.x and right.normal.cross(left.normal) > narrowest_wedge
}

fn find_contacts(
  beads: [Bead],
  pairs: [(Int, Int)],
  reflectors: [Reflector],
) -> List<List<Contact>> {
  var contacts = beads.map(bead => solid_contacts(bead.at, reflectors))
  for (first, second) in pairs {
    apart = beads[first].at - beads[second].at
    if apart.length() >= 2 * bead_radius + touching { continue }
    normal = apart.normalize_or_zero()
    contacts[first].push(Contact { normal, neighbor: second })
    contacts[second].push(Contact { normal: -normal, neighbor: first })
  }

  contacts
}

fn solid_contacts(at: Vec2, reflectors: [Reflector]) -> List<Contact> {
  var contacts = List<Contact>()
  for reflector in reflectors {
    away = at - reflector.nearest_point(at)
    if away.length() < bead_radius + plate_radius + touching {
      contacts.push(Contact { normal: away.normalize_or_zero() })
    }
  }

  if chamber.half_width - at.x.abs() < bead_radius + touching {
    contacts.push(Contact { normal: vec2(-at.x.sign(), 0) })
  }

  contacts
}
