// The places on the floor where the cat can lie, in rows that run along the window.

pub const row_count = 5
pub const row_size = 11
pub const patch_count = row_count * row_size

pub type Patch = Int where 0 <= it < patch_count

// How much of the strongest sunlight falls on a patch.
pub type Percent = Int where 0 <= it <= 100

// The sunlight on every patch at one moment.
pub type Sunshine = List<Percent> where it.size == patch_count

// Row 0 is next to the window.
pub fn row_of(patch: Patch) -> Int { patch / row_size }

// Place 0 is at the left end of its row.
pub fn place_of(patch: Patch) -> Int { patch % row_size }

pub fn steps_between(a: Patch, b: Patch) -> Int {
  (row_of(a) - row_of(b)).abs() + (place_of(a) - place_of(b)).abs()
}
