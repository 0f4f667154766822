// What counts as luring the cat to a peephole in the dark.
import ../rules/blinds { Blinds }
import ./bands { Band, gaps, openings, openness }
import ./recap { Departure }
import ./sunshine { measure }

// Whether the room was dark, and the cat's chosen patch owed most of its sun to a peephole.
pub fn is_lure(departure: Departure) -> Bool {
  Departure { goal, sunshine, sun, blinds, twists, wedges, .. } = departure
  unbent = openings(Blinds.straight(blinds.left().rail, blinds.right().rail), twists)

  // A few pencils let in a lot of light between them, which mustn't count against the dark.
  has_pencil = wedges.any(wedge => wedge is not none)
  is_dark = openness(if has_pencil { unbent } else { openings(blinds, twists) }) < 0.1

  // Most of its sun comes through the peepholes, and wouldn't get past straight slats.
  (without, through) = (measure(sun, unbent)[goal], measure(sun, peepholes(departure))[goal])
  is_dark and 2 * through > sunshine and 2 * without < sunshine
}

// The gaps that a pencil or a still finger is holding open.
fn peepholes(departure: Departure) -> List<Band> {
  var found = List<Band>()
  for slats_below, band in gaps(departure.blinds, departure.twists) {
    has_pencil = departure.wedges.any(wedge => wedge?.gap == slats_below)
    if has_pencil or departure.fingers.is_peeking_in(slats_below) { found.push(band) }
  }

  found
}
