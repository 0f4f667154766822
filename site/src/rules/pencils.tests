import ./wedge { Gap }

fn put(edit pencils: Pencils, pencil: Pencil, gap: Gap, millimeters: Int, rail: Lift = 0) {
  expect pencils.pick_up(pencil)
  pencils.drop(pencil, Wedge { gap, x: millimeters * 1000 }, rail, rail)
}

fn Pencils.gaps(self) -> List<Int> { @wedges().map(entry => entry?.gap else 0) }

test "a pencil can't be picked up twice, or caught, and it lands after seven tenths of a second" {
  var pencils = Pencils()
  expect pencils.pick_up(1) and not pencils.pick_up(1)
  pencils.drop(1, none, 0, 0)
  for _ in 0..174 { expect pencils.step(0, 0) == 0 and not pencils.pick_up(1) }
  expect pencils.step(0, 0) == 1 and pencils == Pencils()
}

test "a newcomer knocks out every pencil that it crowds" {
  var pencils = Pencils()
  put(edit pencils, 0, 11, -100)
  put(edit pencils, 1, 15, 100)
  put(edit pencils, 2, 12, 0)
  expect pencils.places == [just_fallen, just_fallen, :wedged(Wedge { gap: 12, x: 0 })]
}

test "a pencil that's dropped on the stack knocks out nothing" {
  var pencils = Pencils()
  put(edit pencils, 0, 13, 0, rail: 190_000)
  put(edit pencils, 1, 11, 0, rail: 190_000)
  expect pencils.gaps() == [13, 0, 0] and pencils.places[1] == just_fallen
}

test "where there's room for one, a newcomer stays if it's the higher or has crowded the other out" {
  (first, second, gaps) = each((16, 21, [0, 21, 0]), (21, 16, [21, 0, 0]), (21, 17, [0, 17, 0]))
  var pencils = Pencils()
  put(edit pencils, 0, first, 0, rail: 250_000)
  put(edit pencils, 1, second, 0, rail: 250_000)
  expect pencils.gaps() == gaps
}

test "knocking out the wedged pencils leaves one that's in a hand" {
  var pencils = Pencils()
  put(edit pencils, 0, 11, 0)
  expect pencils.pick_up(2)
  pencils.knock_out_all()
  expect pencils.places == [just_fallen, :on_sill, :in_hand]
}

// README.md's rules for pencils, worked out slowly in millimeters. The list has the wedged ones.
data Stub { pencil: Int, gap: Int, x: Int }
data Model { stubs: List<Stub> = [], left: Int = 0, right: Int = 0 }

fn along(left: Int, right: Int, x: Int) -> F64 { F64(left * (270 - x) + right * (270 + x)) / 540.0 }

fn Model.is_reached(self, stub: Stub) -> Bool {
  gaps = [@left, @right].map(rail => {
    max(19 * (stub.gap + 1), rail + 3 * (stub.gap + 1)) - max(19 * stub.gap, rail + 3 * stub.gap)
  })

  along(gaps[0], gaps[1], stub.x) < 9.5
}

table room_at(distance: Int) -> F64 {
  0    => 65.0
  45   => 48.75
  90   => 16.25
  else => 0.0
}

// Takes out one pencil at a time, until the rest can stay.
fn Model.pop(edit self) {
  @stubs = @stubs.filter(stub => not @is_reached(stub))
  loop {
    cramped = @stubs.filter(stub => {
      along(@left, @right, stub.x) + @stubs.sum(other => room_at((other.x - stub.x).abs())) > 368.0
    })

    competing = @stubs.filter(stub => cramped.any(other => (other.x - stub.x).abs() < 135))
    lowest = competing.min_by(stub => (stub.gap, stub.x)) else return
    @stubs = @stubs.filter(stub => stub != lowest)
  }
}

fn Model.drop(edit self, newcomer: Stub) {
  @stubs.retain(stub => stub.pencil != newcomer.pencil)
  spared = @stubs.filter(
    stub => (stub.x - newcomer.x).abs() >= 135 or (stub.gap - newcomer.gap).abs() >= 5
  )
  var after = Model { ..self, stubs: spared + [newcomer] }
  after.pop()
  if after.stubs.has(newcomer) { self = after }
}

// The rail's ends are at multiples of 12 millimeters, and the pencils at multiples of 45.
type Notch = Int where 0 <= it <= 30
type Across = Int where -4 <= it <= 4
type Move = drop(pencil: Pencil, from_top: Gap, across: Across) | haul(Notch, Notch) | level(Notch)

test "however they're dropped and hauled, the pencils stay or fall as a slow model's do" (
  moves: List<Move>,
) {
  var pencils = Pencils(), model = Model {}
  for move in moves {
    match move {
      :drop(pencil, from_top, across) => {
        expect pencils.pick_up(pencil)
        wedge = Wedge { gap: 22 - from_top, x: 45_000 * across }
        pencils.drop(pencil, wedge, 1000 * model.left, 1000 * model.right)
        model.drop(Stub { pencil, gap: 22 - from_top, x: 45 * across })
      }
      :haul(left, right) => model = Model { ..model, left: 12 * left, right: 12 * right }
      :level(both) => model = Model { ..model, left: 12 * both, right: 12 * both }
    }

    model.pop()
    for _ in 0..=fall_steps { _ = pencils.step(1000 * model.left, 1000 * model.right) }
    for pencil, place in pencils.places {
      expect place == match model.stubs.first_where(stub => stub.pencil == pencil) {
        some(stub) => :wedged(Wedge { gap: stub.gap, x: 1000 * stub.x })
        none => :on_sill
      }
    }
  }
}
