// Pats in a whole room. cat.tests has them a glance at a time.
import ./cat { Mood, glance_seconds }
import ./floor { spot_of }
import ./room { Room }
import ./room_helpers { dark_room, haul, patch_at }

// Returns how many seconds that took, to the nearest glance.
fn wait_for_mood(edit room: Room, mood: Mood) -> F64 {
  start = room.seconds()
  while room.mood() != mood {
    expect room.seconds() < start + 5.0
    room.advance(glance_seconds)
  }

  room.seconds() - start
}

test "after a haul, a pat changes where the cat goes, but not when it gets up or sets off" {
  var alone = dark_room(), patted = dark_room()
  patted.pat_floor(patch_at(1, 3))
  expect patted.mood() == :watchful and alone.mood() != :watchful
  haul(edit alone, 40, 40)
  haul(edit patted, 40, 40)
  for (mood, seconds) in [(Mood.stretching, 2.5), (:walking, 0.9)] {
    expect patted.cat.paw_print?.patch == patch_at(1, 3)
    waited = wait_for_mood(edit alone, mood)
    expect waited.is_near(seconds, 0.05) and wait_for_mood(edit patted, mood) == waited
  }

  expect alone.cat.choice.patch == patch_at(1, 7) and not alone.cat.is_answering_pat()
  expect patted.cat.choice.patch == patch_at(1, 3) and patted.cat.paw_print is none
  while patted.cat.spot() != spot_of(patch_at(1, 3)) {
    expect patted.cat.is_answering_pat()
    patted.advance(glance_seconds)
  }
}

test "a cat that answers a pat in half sun lies down there, and then moves on by itself" {
  var room = dark_room()
  room.pat_floor(patch_at(2, 4))
  haul(edit room, 40, 40)
  for mood in [Mood.walking, :watchful] { _ = wait_for_mood(edit room, mood) }
  expect room.cat.spot() == spot_of(patch_at(2, 4)) and room.cat.sunshine == 50
  expect wait_for_mood(edit room, :stretching).is_near(2.5, 0.001)
  _ = wait_for_mood(edit room, :walking)
  expect room.cat.choice.patch == patch_at(1, 4) and not room.cat.is_answering_pat()
}

test "a second pat during the stretch replaces the first" {
  var room = dark_room()
  room.pat_floor(patch_at(1, 3))
  haul(edit room, 40, 40)
  _ = wait_for_mood(edit room, :stretching)
  room.advance(0.5)
  room.pat_floor(patch_at(1, 10))
  expect wait_for_mood(edit room, :walking).is_near(0.4, 0.001)
  expect room.cat.choice.patch == patch_at(1, 10) and room.cat.is_answering_pat()
}

test "a print is there after nine seconds, and after eleven it's gone and counts for nothing" {
  var room = dark_room()
  room.pat_floor(patch_at(1, 3))
  room.advance(9.0)
  expect room.cat.paw_print?.patch == patch_at(1, 3)
  room.advance(2.0)
  expect room.cat.paw_print is none
  room.set_hour(13.0)
  haul(edit room, 40, 40)
  _ = wait_for_mood(edit room, :walking)
  expect room.cat.choice.patch == patch_at(1, 7)
}

test "a pat just after the cat has set off doesn't turn it, and is still there when it lies down" {
  var room = dark_room()
  haul(edit room, 40, 40)
  _ = wait_for_mood(edit room, :walking)
  room.pat_floor(patch_at(1, 3))
  expect not room.cat.is_answering_pat()
  _ = wait_for_mood(edit room, :watchful)
  expect room.cat.spot() == spot_of(patch_at(1, 7))
  expect room.cat.paw_print?.patch == patch_at(1, 3)
}

test "a pat in the shade moves no cat in the dark, and is passed over once there's sun elsewhere" {
  var room = dark_room()
  room.pat_floor(patch_at(5, 2))
  room.advance(5.0)
  expect room.cat.spot() == spot_of(patch_at(3, 7))
  haul(edit room, 40, 40)
  _ = wait_for_mood(edit room, :walking)
  expect room.cat.choice.patch == patch_at(1, 7) and not room.cat.is_answering_pat()
  expect room.cat.paw_print is none
}
