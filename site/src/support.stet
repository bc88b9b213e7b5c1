// Decides which beads have fallen, by what holds each one up. Plates and beads are slippery, so a
// steep slope holds nothing by itself: a bead that stays against one is kept there by the sound.
import shading { Vec2, vec2 }
import ./beads { Bead }
import ./chamber
import ./motion { bead_radius, is_in_tray, touching }
import ./rig { Reflector, Rig, plate_radius }
import ./sound

// The cosine of 45 degrees, which is the steepest slope that a bead can lie on.
const least_levelness: F32 = 0.707

// In radians. Two surfaces that are closer than this to parallel make a slot, and not a wedge.
pub const narrowest_wedge: F32 = 0.001

// In millimeters a second. On a slope that's too steep to lie on, a bead gains more in one step.
const resting_speed: F32 = 3

// Where the force can't change by this many foam beads' weights in a millimeter, there's silence.
const faintest_sound: F32 = 0.1

// `normal` points the way that a bead is pushed. `neighbor` is none for a plate or a wall.
data Contact { normal: Vec2, neighbor: Int? = none }

// `pairs` has to include every two beads that touch.
pub fn which_are_fallen(beads: [Bead], pairs: [(Int, Int)], rig: Rig) -> List<Bool> {
  contacts = find_contacts(beads, pairs, rig.reflectors)
  var is_base = beads.map(is_in_tray)
  fallen = which_are_held(is_base, beads, contacts, rig)
  stalled = find_stalled(fallen, beads, contacts, rig)
  if stalled.is_empty() { return fallen }

  for index in stalled { is_base[index] = true }
  which_are_held(is_base, beads, contacts, rig)
}

// The bases, and the beads that they and the plates hold up.
fn which_are_held(
  is_base: [Bool],
  beads: [Bead],
  contacts: [List<Contact>],
  rig: Rig,
) -> List<Bool> {
  // The beads of an arch all hold each other up, so none of them could be found first. This starts
  // with every bead instead, and strikes off those that float.
  var fallen = List.filled(beads.size, true)
  strike_unsupported(edit fallen, is_base, contacts)
  for index, bead in beads {
    if fallen[index] and not is_base[index] and is_borne_by_sound(bead, contacts[index], rig) {
      fallen[index] = false
    }
  }

  strike_unsupported(edit fallen, is_base, contacts)
  fallen
}

fn strike_unsupported(edit fallen: [Bool], is_base: [Bool], contacts: [List<Contact>]) {
  loop {
    var has_changed = false
    for index, own in contacts {
      if fallen[index] and not is_base[index] and not is_supported(own, fallen) {
        fallen[index] = false
        has_changed = true
      }
    }

    if not has_changed { return }
  }
}

// A heap can stand still for a while on a bead that's being squeezed out from under it. That bead
// is on its way down, so no fallen bead holds the heap up, but a faint sound can't either. This
// goes out from what's solid, through the touching beads that the sound can't hold, to those at
// rest.
fn find_stalled(fallen: [Bool], beads: [Bead], contacts: [List<Contact>], rig: Rig) -> List<Int> {
  var is_seen: List<Bool> = copy fallen
  var reached = List<Int>(), stalled = List<Int>()
  for index, own in contacts {
    if not fallen[index] and own.any(contact => contact.is_footing(fallen)) { reached.push(index) }
  }

  while reached.pop() is some(index) {
    if is_seen[index] { continue }
    is_seen[index] = true
    if not is_silent(rig, beads[index].at) {
      // A bead that slides down by itself may be checked for a moment, even by a faint sound.
      if not is_in_heap(index, contacts) or could_be_held(beads[index], rig) { continue }
    }

    if beads[index].velocity.length() < resting_speed { stalled.push(index) }
    reached.append(neighbors(contacts[index]))
  }

  stalled
}

// Whether this is one of at least three beads that touch.
fn is_in_heap(index: Int, contacts: [List<Contact>]) -> Bool {
  near = neighbors(contacts[index])
  near.size >= 2 or near.any(other => neighbors(contacts[other]).size >= 2)
}

fn neighbors(contacts: [Contact]) -> List<Int> { contacts.filter_map(contact => contact.neighbor) }

// Even with a steep plate's help, the sound needs 0.7 of a bead's weight to hold it. A bead may be
// swinging through a place with no force, but a wave is then at its strongest an eighth of a
// wavelength away. So a wave that can hold it pushes with half of its weight at one or the other.
fn could_be_held(bead: Bead, rig: Rig) -> Bool {
  eighth = sound.wavelength / 8
  [vec2(0, 0), vec2(0, eighth), vec2(eighth, 0)].any(offset => {
    sound.force_at(rig, bead.at + offset).length() >= F32(bead.material.mass) / 2
  })
}

fn is_silent(rig: Rig, at: Vec2) -> Bool { sound.heard_at(rig, at).stiffness() < faintest_sound }

fn is_supported(contacts: [Contact], fallen: [Bool]) -> Bool {
  for contact in contacts {
    if not contact.is_firm(fallen) { continue }
    if contact.is_underneath() { return true }
    if contacts.any(other => other.is_firm(fallen) and is_wedge(contact, other)) { return true }
  }

  false
}

// A bead that hangs in a trap may just brush what's below it, and the sound would then bear it a
// little lower too. That says nothing of a bead that's pinned under another.
fn is_borne_by_sound(bead: Bead, contacts: [Contact], rig: Rig) -> Bool {
  if contacts.any(contact => contact.is_overhead()) { return false }
  -sound.force_at(rig, bead.at + vec2(0, touching)).y >= F32(bead.material.mass)
}

fn Contact.is_firm(self, fallen: [Bool]) -> Bool { @neighbor.map(index => fallen[index]) else true }
fn Contact.is_underneath(self) -> Bool { -@normal.y >= least_levelness }
fn Contact.is_overhead(self) -> Bool { @normal.y >= least_levelness }

// A fallen bead on any side, or the upper face of a plate.
fn Contact.is_footing(self, fallen: [Bool]) -> Bool {
  @neighbor.map(index => fallen[index]) else (@normal.y < 0)
}

// Whether the things on a bead's two sides close in below it.
fn is_wedge(left: Contact, right: Contact) -> Bool {
  left.normal.x > 0 > right.normal.x and right.normal.cross(left.normal) > narrowest_wedge
}

fn find_contacts(
  beads: [Bead],
  pairs: [(Int, Int)],
  reflectors: [Reflector],
) -> List<List<Contact>> {
  var contacts = beads.map(bead => solid_contacts(bead.at, reflectors))
  for (first, second) in pairs {
    apart = beads[first].at - beads[second].at
    if apart.length() >= 2 * bead_radius + touching { continue }
    normal = apart.normalize_or_zero()
    contacts[first].push(Contact { normal, neighbor: second })
    contacts[second].push(Contact { normal: -normal, neighbor: first })
  }

  contacts
}

fn solid_contacts(at: Vec2, reflectors: [Reflector]) -> List<Contact> {
  offsets = reflectors.map(reflector => at - reflector.nearest_point(at))

  // A wedge stops a bead by the sum of its two gaps. So one that's squeezed into some plates is
  // held as far off another, which bears it all the same.
  squeeze = offsets.sum(away => max(bead_radius + plate_radius - away.length(), 0))
  var contacts = List<Contact>()
  for away in offsets {
    if away.length() < bead_radius + plate_radius + touching + squeeze {
      contacts.push(Contact { normal: away.normalize_or_zero() })
    }
  }

  if chamber.half_width - at.x.abs() < bead_radius + touching {
    contacts.push(Contact { normal: vec2(-at.x.sign(), 0) })
  }

  contacts
}
