// Makes caves for tests, and reads them back. The file is "cave" unless another is named.
import io
import random { Rng }
import ../carving
import ../cave { Cave }
import ../cave_file
import ../grid { Cell }
import ./sketches { at, cave_with_cups, ring }

// With a fresh `rng`, this is the cave that `lanterns new` makes from the same seed.
pub fn carve_cave(edit rng: Rng) -> Cave { Cave.new(carving.carve(edit rng), edit rng) }

pub fn create_carved(edit rng: Rng) { cave_file.create("cave", carve_cave(edit rng)) }

pub fn create_sketch(rows: [Str], cups: [Cell], path: Path = "cave") {
  cave_file.create(path, cave_with_cups(rows, cups))
}

pub fn create_ring() { create_sketch(ring, [at(1, 1), at(3, 0)]) }

pub fn cave_on_disk(path: Path = "cave") -> Cave { cave_file.read_stored(io.open(path)).cave }

pub fn all_cells() -> List<Cell> { List.filled_by(grid.cell_count, index => Cell(index)) }
