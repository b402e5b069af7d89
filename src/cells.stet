// What one variant holds in one register or word. Each distinct cell is stored once, and what a
// rule gives is cached, since a list is slow to work on and many variants have the same one.
import ./features { Feature, FeatureSet }
import ./instructions { Condition, Operation }
import ./knowledge { Known, Side, anything, exactly }

pub type Cell = distinct u32

pub const zero = Cell(0)
pub const unknown = Cell(1)

pub const results_cached = 1 << 16

// A way to work out what's known of a number from two others.
pub type Rule =
  | join
  | join_bits
  | compute(Operation, is_same: Bool)
  | given(Condition, Side)
  | read_widely   // The operands are the words that were read, and the index.
  | keep          // The second operand is the limit on a list's steps.
  | has(Feature)  // The first operand is the feature word.

pub fn Rule.apply(self, a: Known, b: Known) -> Known {
  match self {
    :join => a.join(b)
    :join_bits => Known { bits: a.bits.join(b.bits) }
    :compute(operation, is_same) => knowledge.compute(operation, a, b, is_same)
    :given(condition, side) => a.given(condition, side, b)
    :read_widely => knowledge.read_widely(a.bits, b)
    :keep => a.kept(b.bits.low)
    :has(feature) => exactly(u16(FeatureSet { word: a.bits.low }.has(feature)))
  }
}

type Stored = Map<Known, ()>

pub type Cells { stored: Stored, results: Map<(Rule, Cell, Cell), Cell> = Map() }
  claim @stored.size >= 2
    and known_in(@stored, zero) == exactly(0)
    and known_in(@stored, unknown) == anything
  claim every key, cell in @results {
    Int(key.1) < @stored.size
      and Int(key.2) < @stored.size
      and Int(cell) < @stored.size
      and known_in(@stored, cell) == key.0.apply(known_in(@stored, key.1), known_in(@stored, key.2))
  }

spec fn known_in(stored: Stored, cell: Cell) -> Known {
  if stored.entry_list().get(Int(cell)) is some(entry) { entry.key } else { anything }
}

pub spec fn Cells.has(self, cell: Cell) -> Bool { Int(cell) < @stored.size }
pub spec fn Cells.known(self, cell: Cell) -> Known { known_in(@stored, cell) }

// Every earlier cell still means what it did.
pub spec fn Cells.extends(self, earlier: Cells) -> Bool {
  every cell: Cell {
    if earlier.has(cell) { @has(cell) and @known(cell) == earlier.known(cell) }
  }
}

pub proof fn each_is_stored_once(cells: Cells, a: Cell, b: Cell) {
  require cells.has(a), cells.has(b)
  claim (cells.known(a) == cells.known(b)) == (a == b)
}

pub fn Cells.new() -> Cells {
  var stored = Stored()
  stored[exactly(0)] = ()
  stored[anything] = ()
  Cells { stored }
}

pub fn Cells.get(self, cell: Cell) -> read Known {
  claim @has(cell) and result == @known(cell)

  @stored.key_at(Int(cell))
}

pub fn Cells.store(edit self, known: Known) -> Cell {
  claim @extends(old self) and @has(result) and @known(result) == known

  Cell(@stored.position_or_insert(known, ()))
}

pub fn Cells.derive(edit self, rule: Rule, a: Cell, b: Cell) -> Cell {
  claim @extends(old self) and @has(result)
  claim @known(result) == rule.apply((old self).known(a), (old self).known(b))

  if @results.get((rule, a, b)) is some(cached) { return cached }
  if @results.size > results_cached { @results.clear() }

  cell = @store(rule.apply(@get(a), @get(b)))
  @results[(rule, a, b)] = cell
  cell
}
