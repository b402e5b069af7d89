// What a register or a word of RAM holds, on all of the variants at once.
//
// Each distinct value is stored once, so a value is copied and compared as one number. No operation
// lets what one variant holds affect what another does.
import ./cells { Cell, Cells, Rule, results_cached }
import ./knowledge { Known, exactly }
import ./variants { VariantSet }

pub type Value = distinct u32

pub const zero = Value(0)
pub const unknown = Value(1)

// A column has a cell for each variant, or else just one if it's the same for them all, as most
// are.
type Columns = Map<List<Cell>, ()>

pub type Values {
  pub readonly variant_count: Size,
  pub readonly everyone: VariantSet,
  cells: Cells,
  columns: Columns,
  results: Map<(Rule, Value, Value), Value> = Map(),
}
  claim every variant: Int { @everyone.has(variant) == (0 <= variant < @variant_count) }
  claim @variant_count > 0 and @columns.size >= 2
  claim @columns.size >= 2
    and @columns.entry_list()[0].key == [cells.zero]
    and @columns.entry_list()[1].key == [cells.unknown]
  claim every value: Value, variant: Int { @cells.has(cell_in(@columns, value, variant)) }
  claim every key, value in @results {
    Int(key.1) < @columns.size
      and Int(key.2) < @columns.size
      and Int(value) < @columns.size
      and every variant in 0..@variant_count {
        @cells.known(cell_in(@columns, value, variant)) == key.0.apply(
          @cells.known(cell_in(@columns, key.1, variant)),
          @cells.known(cell_in(@columns, key.2, variant)),
        )
      }
  }

spec fn cell_in(columns: Columns, value: Value, variant: Int) -> Cell {
  column = columns.entry_list().get(Int(value)) else return cells.unknown
  column.key.get(if column.key.size == 1 { 0 } else { variant }) else cells.unknown
}

pub fn Values.has(self, value: Value) -> Bool { Int(value) < @columns.size }

// What's known of the value on one variant. The claims below give each result in these terms, from
// that variant's operands alone.
pub spec fn Values.known(self, value: Value, variant: Int) -> Known {
  @cells.known(cell_in(@columns, value, variant))
}

// Every earlier value still means what it did.
pub spec fn Values.extends(self, earlier: Values) -> Bool {
  @variant_count == earlier.variant_count
    and @columns.size >= earlier.columns.size
    and every value: Value, variant: Int {
      if earlier.has(value) { @known(value, variant) == earlier.known(value, variant) }
    }
}

// Two sets of variants that meet at a place in the code. A variant may be in both.
pub data Meeting { present: read VariantSet, arriving: read VariantSet }

pub fn Values.new(variant_count: Size) -> Values {
  require variant_count > 0
  claim result.variant_count == variant_count

  var columns = Columns()
  columns[[cells.zero]] = ()
  columns[[cells.unknown]] = ()
  everyone = VariantSet.new().complement(variant_count)
  Values { variant_count, everyone, cells: Cells.new(), columns }
}

pub fn Values.uniform(edit self, known: Known) -> Value {
  claim @extends(old self) and @has(result)
  claim every variant in 0..@variant_count { @known(result, variant) == known }

  cell = @cells.store(known)
  @stored([cell])
}

pub fn Values.per_variant(edit self, numbers: [u16]) -> Value {
  require numbers.size == @variant_count
  claim @extends(old self) and @has(result)
  claim every variant in 0..@variant_count { @known(result, variant) == exactly(numbers[variant]) }

  var column = List<Cell>()
  for variant, number in numbers {
    invariant @extends(old self) and column.size == variant
    invariant every done, cell in column {
      @cells.has(cell) and @cells.known(cell) == exactly(numbers[done])
    }

    column.push(@cells.store(exactly(number)))
  }

  @stored(column)
}

fn Values.stored(edit self, column: [Cell]) -> Value {
  proved require (column.size == 1 or column.size == @variant_count)
    and every cell in column { @cells.has(cell) }
  claim @extends(old self) and @has(result) and identical(@cells, old @cells)
  claim every variant in 0..@variant_count {
    cell_in(@columns, result, variant) == column[if column.size == 1 { 0 } else { variant }]
  }

  is_uniform = column.all(cell => cell == column[0])
  Value(@columns.position_or_insert(if is_uniform { column[..1] } else { column }, ()))
}

fn Values.column(self, value: Value) -> [Cell] {
  claim @has(value) and result == @columns.entry_list()[Int(value)].key
  claim every variant, cell in result {
    cell == cell_in(@columns, value, variant) and @cells.has(cell)
  }

  @columns.key_at(Int(value))
}

fn item(column: [Cell], variant: Int) -> Cell {
  if column is [only] { only } else { column[variant] }
}

pub fn Values.on(self, value: Value, variant: Int) -> read Known {
  claim result == @known(value, variant)

  @cells.get(item(@column(value), variant))
}

// Returns bounds on the numbers that the value may be, on any variant.
pub fn Values.extremes(self, value: Value) -> (u16, u16) {
  claim every variant in 0..@variant_count {
    result.0 <= @known(value, variant).bits.low and @known(value, variant).bits.high <= result.1
  }

  var least = u16.max_value(), greatest = u16(0)
  for variant in 0..@variant_count {
    bits = @on(value, variant).bits
    least = min(least, bits.low)
    greatest = max(greatest, bits.high)
  }

  (least, greatest)
}

pub fn Values.derive(edit self, rule: Rule, a: Value, b: Value) -> Value {
  claim @extends(old self) and @has(result)
  claim every variant in 0..@variant_count {
    @known(result, variant)
      == rule.apply((old self).known(a, variant), (old self).known(b, variant))
  }

  if @results.get((rule, a, b)) is some(cached) { return cached }
  if @results.size > results_cached { @results.clear() }

  (left, right) = (copy @column(a), copy @column(b))
  var column = List<Cell>()
  for variant in 0..if left.size == 1 and right.size == 1 { 1 } else { @variant_count } {
    invariant @extends(old self) and column.size == variant
    invariant every done, cell in column {
      @cells.has(cell)
        and @cells.known(cell) == rule.apply((old self).known(a, done), (old self).known(b, done))
    }

    column.push(@cells.derive(rule, item(left, variant), item(right, variant)))
  }

  value = @stored(column)
  @results[(rule, a, b)] = value
  value
}

// Calls `f` once for each thing that the value is on some variant.
pub fn Values.map(edit self, value: Value, f: fn(Known) -> Known) -> Value {
  claim @extends(old self) and @has(result)
  claim every variant in 0..@variant_count {
    @known(result, variant) == f((old self).known(value, variant))
  }

  operands = copy @column(value)
  var column = List<Cell>(), results = Map<Cell, Cell>()
  for variant in 0..if operands.size == 1 { 1 } else { @variant_count } {
    invariant @extends(old self) and column.size == variant
    invariant every operand, cell in results {
      @cells.has(cell) and @cells.known(cell) == f((old @cells).known(operand))
    }

    invariant every done, cell in column {
      @cells.has(cell) and @cells.known(cell) == f((old self).known(value, done))
    }

    operand = operands[variant]
    prove operand == cell_in(old @columns, value, variant)
    prove @cells.known(operand) == (old @cells).known(operand)
    if not results.has(operand) {
      cell = @cells.store(f(@cells.get(operand)))
      results[operand] = cell
    }

    column.push(results[operand])
  }

  @stored(column)
}

pub fn Values.join(edit self, a: Value, b: Value) -> Value {
  require @has(a)
  claim @extends(old self) and @has(result)
  claim every variant in 0..@variant_count {
    @known(result, variant) == (old self).known(a, variant).join((old self).known(b, variant))
  }

  if a == b { a } else { @derive(:join, a, b) }
}

// Returns those of the variants on which the two values pass the test.
pub fn Values.filter(
  self,
  variants: VariantSet,
  a: Value,
  b: Value,
  passes: fn(Known, Known) -> Bool,
) -> VariantSet {
  claim every variant in 0..@variant_count {
    result.has(variant)
      == (variants.has(variant) and passes(@known(a, variant), @known(b, variant)))
  }

  left = @column(a)
  right = @column(b)
  if left is [x] and right is [y] {
    return if passes(@cells.get(x), @cells.get(y)) { variants } else { VariantSet.new() }
  }

  var passing = VariantSet.new()
  listed = variants.list()
  for index, variant in listed {
    invariant every other in 0..@variant_count {
      passing.has(other)
        == ((any done in 0..index { listed[done] == other })
          and passes(@known(a, other), @known(b, other)))
    }

    if passes(@cells.get(item(left, variant)), @cells.get(item(right, variant))) {
      passing.add(variant)
    }
  }

  passing
}

pub fn Values.maybe_nonzero(self, value: Value) -> VariantSet {
  claim every variant in 0..@variant_count {
    result.has(variant) == (@known(value, variant).bits.high != 0)
  }

  @filter(@everyone, value, zero, (known, _) => known.bits.high != 0)
}

// Divides the variants by what the value is on each.
pub fn Values.groups(self, value: Value, variants: VariantSet) -> List<(Known, VariantSet)> {
  claim every group in result {
    every variant in 0..@variant_count {
      group.1.has(variant) == (variants.has(variant) and @known(value, variant) == group.0)
    }
  }

  claim every variant in 0..@variant_count {
    if variants.has(variant) {
      any group in result { group.1.has(variant) }
    }
  }

  claim every later in 0..result.size {
    every earlier in 0..later { result[earlier].0 != result[later].0 }
  }

  column = @column(value)
  if column is [only] { return [(@cells.get(only), variants)] }

  var groups = Map<Cell, VariantSet>()
  for variant in 0..@variant_count {
    invariant every cell, group in groups {
      @cells.has(cell) and every other in 0..@variant_count {
        group.has(other)
          == (other < variant and variants.has(other) and cell_in(@columns, value, other) == cell)
      }
    }

    invariant every other in 0..variant {
      if variants.has(other) { groups.has(cell_in(@columns, value, other)) }
    }

    if variants.has(variant) {
      cell = column[variant]
      prove cell == cell_in(@columns, value, variant)
      groups.get_or_insert(cell, VariantSet.new()).add(variant)
    }
  }

  groups.into_list().map(((cell, group)) => (copy @cells.get(cell), group))
}

// The variants on which an index or a pointer may be each number.
pub type Choosers = Map<u16, VariantSet>

pub spec fn chooses(choosers: Choosers, number: u16, variant: Int) -> Bool {
  choosers.get(number) is some(variants) and variants.has(variant)
}

// Returns the variants on which the value has each choice, and those on which it has too many.
pub fn Values.choosers(self, value: Value, variants: VariantSet) -> (Choosers, VariantSet) {
  claim every variant in 0..@variant_count {
    result.1.has(variant) == (variants.has(variant) and @known(value, variant).choices() is none)
  }

  claim every variant in 0..@variant_count {
    every number: u16 {
      chooses(result.0, number, variant)
        == (variants.has(variant) and @known(value, variant).may_choose(number))
    }
  }

  var choosers = Choosers(), lost = VariantSet.new()
  groups = @groups(value, variants)
  for index, (known, group) in groups {
    invariant every variant in 0..@variant_count {
      is_done = any done in 0..index { groups[done].1.has(variant) }
      lost.has(variant) == (is_done and @known(value, variant).choices() is none)
    }

    invariant every variant in 0..@variant_count {
      every number: u16 {
        is_done = any done in 0..index { groups[done].1.has(variant) }
        chooses(choosers, number, variant)
          == (is_done and @known(value, variant).may_choose(number))
      }
    }

    if known.choices() is some(choices) {
      add_choices(edit choosers, choices, group)
    } else {
      lost.add_all(group)
    }
  }

  (choosers, lost)
}

fn add_choices(edit choosers: Choosers, choices: [u16], variants: VariantSet) {
  claim every number: u16, variant: Int {
    chooses(choosers, number, variant)
      == (chooses(old choosers, number, variant) or (variants.has(variant) and choices.has(number)))
  }

  for index, choice in choices {
    invariant every number: u16, variant: Int {
      chooses(choosers, number, variant)
        == (chooses(old choosers, number, variant)
          or (variants.has(variant) and any done in 0..index { choices[done] == number }))
    }

    choosers.get_or_insert(choice, VariantSet.new()).add_all(variants)
  }
}

// Returns a value that is `inside` on these variants, and `outside` on the others.
pub fn Values.select(edit self, variants: VariantSet, inside: Value, outside: Value) -> Value {
  require @has(inside) and @has(outside)
  claim @extends(old self) and @has(result)
  claim every variant in 0..@variant_count {
    @known(result, variant)
      == (old self).known(if variants.has(variant) { inside } else { outside }, variant)
  }

  if inside == outside or variants.is_empty() { return outside }
  if variants.has_all(@everyone) { return inside }
  (chosen, others) = (@column(inside), @column(outside))
  @stored(
    List.filled_by(
      @variant_count,
      variant => item(if variants.has(variant) { chosen } else { others }, variant),
    )
  )
}

// What a merge leaves on one variant.
pub spec fn merged(is_present: Bool, arrives: Bool, held: Known, incoming: Known) -> Known {
  if is_present == arrives { held.join(incoming) } else if is_present { held } else { incoming }
}

// Returns a value that covers `held` on the variants that are present, and `incoming` on those that
// arrive. Adds to `widened` each variant that was present, and of which less is now known.
pub fn Values.merge(
  edit self,
  meeting: Meeting,
  held: Value,
  incoming: Value,
  edit widened: VariantSet,
) -> Value {
  require @has(held) and @has(incoming)
  claim @extends(old self) and @has(result)
  claim every variant in 0..@variant_count {
    @known(result, variant) == merged(
      meeting.present.has(variant),
      meeting.arriving.has(variant),
      (old self).known(held, variant),
      (old self).known(incoming, variant),
    )
  }

  claim every variant in 0..@variant_count {
    widened.has(variant)
      == ((old widened).has(variant)
        or (meeting.present.has(variant) and @known(result, variant) != @known(held, variant)))
  }

  if held == incoming { return held }

  // Any value would do for a variant that's on neither side. Joining keeps a uniform column
  // uniform.
  joined = @derive(:join, held, incoming)
  (before, offered, both) = (@column(held), @column(incoming), @column(joined))
  var column = List.filled(@variant_count, cells.unknown)
  for variant in 0..@variant_count {
    invariant every cell in column { @cells.has(cell) }
    invariant every done in 0..variant {
      @cells.known(column[done]) == merged(
        meeting.present.has(done),
        meeting.arriving.has(done),
        @known(held, done),
        @known(incoming, done),
      )
    }

    invariant every other in 0..@variant_count {
      widened.has(other)
        == ((old widened).has(other)
          or (other < variant
            and meeting.present.has(other)
            and @cells.known(column[other]) != @known(held, other)))
    }

    is_present = meeting.present.has(variant)
    if is_present != meeting.arriving.has(variant) {
      column[variant] = item(if is_present { before } else { offered }, variant)
      continue
    }

    column[variant] = item(both, variant)
    if is_present and column[variant] != item(before, variant) { widened.add(variant) }
  }

  @stored(column)
}
