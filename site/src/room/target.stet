// What a pointer is over.
import ../rules/pencils { Pencil }
import ./cord { Side }
import ./finger { is_on_slats }
import ./floor { Spot }
import ./geometry { Point }
import ./pencil { half_length }
import ./room { Room }
import ./wand { is_on_wand, wand_top }

// A pencil can be grabbed from this many pixels away, or this many millimeters if that's further.
const reach_pixels = 16.0
const least_reach = 12.0

pub type Target = cat | cord(Side) | wand | pencil(Pencil) | slats | floor(Spot) | wall

// What the picture shows at a point, apart from the blinds and the pencils. It takes a camera to
// know this, and the room has none.
pub type Scenery = cat | floor(Spot) | wall

// `zoom` is how many pixels a millimeter takes up.
pub fn target_at(room: Room, at: Point, zoom: F64, scenery: Scenery = :wall) -> Target {
  // The cat hides whatever is behind it.
  claim (result is :cat) == (scenery is :cat)

  if scenery is :cat { return :cat }
  if room.cords.first_where(cord => cord.is_under(at)) is some(cord) { return :cord(cord.side) }
  if pencil_under(room, at, zoom) is some(pencil) {
    is_nearer = (at.x - room.stance(pencil).middle.x).abs() < (at.x - wand_top.x).abs()
    if is_nearer or not is_on_wand(at) { return :pencil(pencil) }
  }

  if is_on_wand(at) { return :wand }
  if is_on_slats(at, room.slats) { return :slats }
  if scenery is :floor(spot) { :floor(spot) } else { :wall }
}

// There's no reach beyond the ends of a wedged pencil, since other gaps are there to be pressed.
fn pencil_under(room: Room, at: Point, zoom: F64) -> Pencil? {
  reach = max(reach_pixels / zoom, least_reach)
  var near = List<Pencil>()
  for pencil, place in room.pencils().places {
    (across, up) = match place {
      :on_sill => (half_length + reach, reach)
      :wedged(_) => (reach, half_length)
      :in_hand | :falling(_) => continue
    }

    offset = at - room.stance(pencil).middle
    if offset.x.abs() <= across and offset.y.abs() <= up { near.push(pencil) }
  }

  near.min_by(pencil => (at - room.stance(pencil).middle).length())
}
