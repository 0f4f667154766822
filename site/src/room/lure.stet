// What counts as luring the cat to a peephole in the dark.
import ../rules/blinds { Blinds }
import ./bands { Band, gaps, openings, openness }
import ./room { Room }
import ./sunshine { measure }

// Whether the room is dark, and the cat's chosen patch owes most of its sun to a peephole.
pub fn is_lure(room: Room) -> Bool {
  straight = Blinds.straight(room.cord(:left).rail(), room.cord(:right).rail())
  unbent = openings(straight, room.wand.twists)

  // A few pencils let in a lot of light between them, which mustn't count against the dark.
  is_dark = openness(if room.pencils().wedged_count() > 0 { unbent } else { room.openings() }) < 0.1

  // Most of its sun comes through the peepholes, and wouldn't get past straight slats.
  (sun, patch) = (room.sun(), room.cat.choice.patch)
  (without, through) = (measure(sun, unbent)[patch], measure(sun, peepholes(room))[patch])
  is_dark and 2 * through > room.cat.sunshine and 2 * without < room.cat.sunshine
}

// The gaps that a pencil or a still finger is holding open.
fn peepholes(room: Room) -> List<Band> {
  var found = List<Band>()
  for slats_below, band in gaps(room.slats.blinds, room.wand.twists) {
    has_pencil = room.pencils().wedges().any(wedge => wedge?.gap == slats_below)
    if has_pencil or room.fingers.is_peeking_in(slats_below) { found.push(band) }
  }

  found
}
