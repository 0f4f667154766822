import ./wedge { Gap }

fn put(edit pencils: Pencils, pencil: Pencil, gap: Gap, millimeters: Int, rail: Lift = 0) {
  expect pencils.pick_up(pencil)
  pencils.drop(pencil, Wedge { gap, x: millimeters * 1000 }, rail, rail)
}

fn Pencils.gaps(self) -> List<Int> { @wedges().map(entry => entry?.gap else 0) }

test "a pencil can't be picked up twice, or caught, and it lands after seven tenths of a second" {
  var pencils = Pencils()
  expect pencils.pick_up(1) and not pencils.pick_up(1)
  pencils.drop(1, none, 0, 0)
  for _ in 0..174 { expect pencils.step(0, 0) == 0 and not pencils.pick_up(1) }
  expect pencils.step(0, 0) == 1 and pencils == Pencils()
}

test "a newcomer knocks out every pencil that it crowds" {
  var pencils = Pencils()
  put(edit pencils, 0, 11, -100)
  put(edit pencils, 1, 15, 100)
  put(edit pencils, 2, 12, 0)
  expect pencils.places == [just_fallen, just_fallen, :wedged(Wedge { gap: 12, x: 0 })]
}

test "a pencil that's dropped on the stack knocks out nothing" {
  var pencils = Pencils()
  put(edit pencils, 0, 13, 0, rail: 190_000)
  put(edit pencils, 1, 11, 0, rail: 190_000)
  expect pencils.gaps() == [13, 0, 0] and pencils.places[1] == just_fallen
}

test "where there's room for one, a newcomer stays if it's the higher or has crowded the other out" {
  (first, second, gaps) = each((16, 21, [0, 21, 0]), (21, 16, [21, 0, 0]), (21, 17, [0, 17, 0]))
  var pencils = Pencils()
  put(edit pencils, 0, first, 0, rail: 250_000)
  put(edit pencils, 1, second, 0, rail: 250_000)
  expect pencils.gaps() == gaps
}

test "knocking out the wedged pencils leaves one that's in a hand" {
  var pencils = Pencils()
  put(edit pencils, 0, 11, 0)
  expect pencils.pick_up(2)
  pencils.knock_out_all()
  expect pencils.places == [just_fallen, :on_sill, :in_hand]
}
