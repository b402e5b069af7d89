// What a register or a word of RAM holds, on all of the models at once.
//
// Each distinct value is stored once, so a value is copied and compared as one number. No operation
// lets what one model holds affect what another does.
import ./cells { Cell, Cells, Rule, results_cached }
import ./knowledge { Known, exactly }
import ./models { ModelSet }

pub type Value = distinct u32

pub const zero = Value(0)
pub const unknown = Value(1)

// A column has a cell for each model, or else just one if it's the same for them all, as most are.
type Columns = Map<List<Cell>, ()>

pub type Values {
  pub readonly model_count: Size,
  pub readonly everyone: ModelSet,
  cells: Cells,
  columns: Columns,
  results: Map<(Rule, Value, Value), Value> = Map(),
}
  claim every model: Int { @everyone.has(model) == (0 <= model < @model_count) }
  claim @model_count > 0 and @columns.size >= 2
  claim @columns.size >= 2
    and @columns.entry_list()[0].key == [cells.zero]
    and @columns.entry_list()[1].key == [cells.unknown]
  claim every value: Value, model: Int { @cells.has(cell_in(@columns, value, model)) }
  claim every key, value in @results {
    Int(key.1) < @columns.size
      and Int(key.2) < @columns.size
      and Int(value) < @columns.size
      and every model in 0..@model_count {
        @cells.known(cell_in(@columns, value, model)) == key.0.apply(
          @cells.known(cell_in(@columns, key.1, model)),
          @cells.known(cell_in(@columns, key.2, model)),
        )
      }
  }

spec fn cell_in(columns: Columns, value: Value, model: Int) -> Cell {
  column = columns.entry_list().get(Int(value)) else return cells.unknown
  column.key.get(if column.key.size == 1 { 0 } else { model }) else cells.unknown
}

pub fn Values.has(self, value: Value) -> Bool { Int(value) < @columns.size }

// What's known of the value on one model. The claims below give each result in these terms, from
// that model's operands alone.
pub spec fn Values.known(self, value: Value, model: Int) -> Known {
  @cells.known(cell_in(@columns, value, model))
}

// Every earlier value still means what it did.
pub spec fn Values.extends(self, earlier: Values) -> Bool {
  @model_count == earlier.model_count
    and @columns.size >= earlier.columns.size
    and every value: Value, model: Int {
      if earlier.has(value) { @known(value, model) == earlier.known(value, model) }
    }
}

// Two sets of models that meet at a place in the code. A model may be in both.
pub data Meeting { present: read ModelSet, arriving: read ModelSet }

pub fn Values.new(model_count: Size) -> Values {
  require model_count > 0
  claim result.model_count == model_count

  var columns = Columns()
  columns[[cells.zero]] = ()
  columns[[cells.unknown]] = ()
  everyone = ModelSet.new().complement(model_count)
  Values { model_count, everyone, cells: Cells.new(), columns }
}

pub fn Values.uniform(edit self, known: Known) -> Value {
  claim @extends(old self) and @has(result)
  claim every model in 0..@model_count { @known(result, model) == known }

  cell = @cells.store(known)
  @stored([cell])
}

pub fn Values.per_model(edit self, numbers: [u16]) -> Value {
  require numbers.size == @model_count
  claim @extends(old self) and @has(result)
  claim every model in 0..@model_count { @known(result, model) == exactly(numbers[model]) }

  var column = List<Cell>()
  for model, number in numbers {
    invariant @extends(old self) and column.size == model
    invariant every done, cell in column {
      @cells.has(cell) and @cells.known(cell) == exactly(numbers[done])
    }

    column.push(@cells.store(exactly(number)))
  }

  @stored(column)
}

fn Values.stored(edit self, column: [Cell]) -> Value {
  proved require (column.size == 1 or column.size == @model_count)
    and every cell in column { @cells.has(cell) }
  claim @extends(old self) and @has(result) and identical(@cells, old @cells)
  claim every model in 0..@model_count {
    cell_in(@columns, result, model) == column[if column.size == 1 { 0 } else { model }]
  }

  is_uniform = column.all(cell => cell == column[0])
  Value(@columns.position_or_insert(if is_uniform { column[..1] } else { column }, ()))
}

fn Values.column(self, value: Value) -> [Cell] {
  claim @has(value) and result == @columns.entry_list()[Int(value)].key
  claim every model, cell in result { cell == cell_in(@columns, value, model) and @cells.has(cell) }

  @columns.key_at(Int(value))
}

fn item(column: [Cell], model: Int) -> Cell {
  if column is [only] { only } else { column[model] }
}

pub fn Values.on(self, value: Value, model: Int) -> read Known {
  claim result == @known(value, model)

  @cells.get(item(@column(value), model))
}

// Returns bounds on the numbers that the value may be, on any model.
pub fn Values.extremes(self, value: Value) -> (u16, u16) {
  claim every model in 0..@model_count {
    result.0 <= @known(value, model).bits.low and @known(value, model).bits.high <= result.1
  }

  var least = u16.max_value(), greatest = u16(0)
  for model in 0..@model_count {
    bits = @on(value, model).bits
    least = min(least, bits.low)
    greatest = max(greatest, bits.high)
  }

  (least, greatest)
}

pub fn Values.derive(edit self, rule: Rule, a: Value, b: Value) -> Value {
  claim @extends(old self) and @has(result)
  claim every model in 0..@model_count {
    @known(result, model) == rule.apply((old self).known(a, model), (old self).known(b, model))
  }

  if @results.get((rule, a, b)) is some(cached) { return cached }
  if @results.size > results_cached { @results.clear() }

  (left, right) = (copy @column(a), copy @column(b))
  var column = List<Cell>()
  for model in 0..if left.size == 1 and right.size == 1 { 1 } else { @model_count } {
    invariant @extends(old self) and column.size == model
    invariant every done, cell in column {
      @cells.has(cell)
        and @cells.known(cell) == rule.apply((old self).known(a, done), (old self).known(b, done))
    }

    column.push(@cells.derive(rule, item(left, model), item(right, model)))
  }

  value = @stored(column)
  @results[(rule, a, b)] = value
  value
}

// Calls `f` once for each thing that the value is on some model.
pub fn Values.map(edit self, value: Value, f: fn(Known) -> Known) -> Value {
  claim @extends(old self) and @has(result)
  claim every model in 0..@model_count {
    @known(result, model) == f((old self).known(value, model))
  }

  operands = copy @column(value)
  var column = List<Cell>(), results = Map<Cell, Cell>()
  for model in 0..if operands.size == 1 { 1 } else { @model_count } {
    invariant @extends(old self) and column.size == model
    invariant every operand, cell in results {
      @cells.has(cell) and @cells.known(cell) == f((old @cells).known(operand))
    }

    invariant every done, cell in column {
      @cells.has(cell) and @cells.known(cell) == f((old self).known(value, done))
    }

    operand = operands[model]
    prove operand == cell_in(old @columns, value, model)
    prove @cells.known(operand) == (old @cells).known(operand)
    if not results.has(operand) {
      cell = @cells.store(f(@cells.get(operand)))
      results[operand] = cell
    }

    column.push(results[operand])
  }

  @stored(column)
}

pub fn Values.join(edit self, a: Value, b: Value) -> Value {
  require @has(a)
  claim @extends(old self) and @has(result)
  claim every model in 0..@model_count {
    @known(result, model) == (old self).known(a, model).join((old self).known(b, model))
  }

  if a == b { a } else { @derive(:join, a, b) }
}

// Returns those of the models on which the two values pass the test.
pub fn Values.filter(
  self,
  models: ModelSet,
  a: Value,
  b: Value,
  passes: fn(Known, Known) -> Bool,
) -> ModelSet {
  claim every model in 0..@model_count {
    result.has(model) == (models.has(model) and passes(@known(a, model), @known(b, model)))
  }

  left = @column(a)
  right = @column(b)
  if left is [x] and right is [y] {
    return if passes(@cells.get(x), @cells.get(y)) { models } else { ModelSet.new() }
  }

  var passing = ModelSet.new()
  listed = models.list()
  for index, model in listed {
    invariant every other in 0..@model_count {
      passing.has(other)
        == ((any done in 0..index { listed[done] == other })
          and passes(@known(a, other), @known(b, other)))
    }

    if passes(@cells.get(item(left, model)), @cells.get(item(right, model))) { passing.add(model) }
  }

  passing
}

pub fn Values.maybe_nonzero(self, value: Value) -> ModelSet {
  claim every model in 0..@model_count {
    result.has(model) == (@known(value, model).bits.high != 0)
  }

  @filter(@everyone, value, zero, (known, _) => known.bits.high != 0)
}

// Divides the models by what the value is on each.
pub fn Values.groups(self, value: Value, models: ModelSet) -> List<(Known, ModelSet)> {
  claim every group in result {
    every model in 0..@model_count {
      group.1.has(model) == (models.has(model) and @known(value, model) == group.0)
    }
  }

  claim every model in 0..@model_count {
    if models.has(model) {
      any group in result { group.1.has(model) }
    }
  }

  claim every later in 0..result.size {
    every earlier in 0..later { result[earlier].0 != result[later].0 }
  }

  column = @column(value)
  if column is [only] { return [(@cells.get(only), models)] }

  var groups = Map<Cell, ModelSet>()
  for model in 0..@model_count {
    invariant every cell, group in groups {
      @cells.has(cell) and every other in 0..@model_count {
        group.has(other)
          == (other < model and models.has(other) and cell_in(@columns, value, other) == cell)
      }
    }

    invariant every other in 0..model {
      if models.has(other) { groups.has(cell_in(@columns, value, other)) }
    }

    if models.has(model) {
      cell = column[model]
      prove cell == cell_in(@columns, value, model)
      groups.get_or_insert(cell, ModelSet.new()).add(model)
    }
  }

  groups.into_list().map(((cell, group)) => (copy @cells.get(cell), group))
}

// The models on which an index or a pointer may be each number.
pub type Choosers = Map<u16, ModelSet>

pub spec fn chooses(choosers: Choosers, number: u16, model: Int) -> Bool {
  choosers.get(number) is some(models) and models.has(model)
}

// Returns the models on which the value has each choice, and those on which it has too many.
pub fn Values.choosers(self, value: Value, models: ModelSet) -> (Choosers, ModelSet) {
  claim every model in 0..@model_count {
    result.1.has(model) == (models.has(model) and @known(value, model).choices() is none)
  }

  claim every model in 0..@model_count {
    every number: u16 {
      chooses(result.0, number, model)
        == (models.has(model) and @known(value, model).may_choose(number))
    }
  }

  var choosers = Choosers(), lost = ModelSet.new()
  groups = @groups(value, models)
  for index, (known, group) in groups {
    invariant every model in 0..@model_count {
      is_done = any done in 0..index { groups[done].1.has(model) }
      lost.has(model) == (is_done and @known(value, model).choices() is none)
    }

    invariant every model in 0..@model_count {
      every number: u16 {
        is_done = any done in 0..index { groups[done].1.has(model) }
        chooses(choosers, number, model) == (is_done and @known(value, model).may_choose(number))
      }
    }

    if known.choices() is some(choices) {
      add_choices(edit choosers, choices, group)
    } else {
      lost.add_all(group)
    }
  }

  (choosers, lost)
}

fn add_choices(edit choosers: Choosers, choices: [u16], models: ModelSet) {
  claim every number: u16, model: Int {
    chooses(choosers, number, model)
      == (chooses(old choosers, number, model) or (models.has(model) and choices.has(number)))
  }

  for index, choice in choices {
    invariant every number: u16, model: Int {
      chooses(choosers, number, model)
        == (chooses(old choosers, number, model)
          or (models.has(model) and any done in 0..index { choices[done] == number }))
    }

    choosers.get_or_insert(choice, ModelSet.new()).add_all(models)
  }
}

// Returns a value that is `inside` on these models, and `outside` on the others.
pub fn Values.select(edit self, models: ModelSet, inside: Value, outside: Value) -> Value {
  require @has(inside) and @has(outside)
  claim @extends(old self) and @has(result)
  claim every model in 0..@model_count {
    @known(result, model)
      == (old self).known(if models.has(model) { inside } else { outside }, model)
  }

  if inside == outside or models.is_empty() { return outside }
  if models.has_all(@everyone) { return inside }
  (chosen, others) = (@column(inside), @column(outside))
  @stored(
    List.filled_by(
      @model_count,
      model => item(if models.has(model) { chosen } else { others }, model),
    )
  )
}

// What a merge leaves on one model.
pub spec fn merged(is_present: Bool, arrives: Bool, held: Known, incoming: Known) -> Known {
  if is_present == arrives { held.join(incoming) } else if is_present { held } else { incoming }
}

// Returns a value that covers `held` on the models that are present, and `incoming` on those that
// arrive. Adds to `widened` each model that was present, and of which less is now known.
pub fn Values.merge(
  edit self,
  meeting: Meeting,
  held: Value,
  incoming: Value,
  edit widened: ModelSet,
) -> Value {
  require @has(held) and @has(incoming)
  claim @extends(old self) and @has(result)
  claim every model in 0..@model_count {
    @known(result, model) == merged(
      meeting.present.has(model),
      meeting.arriving.has(model),
      (old self).known(held, model),
      (old self).known(incoming, model),
    )
  }

  claim every model in 0..@model_count {
    widened.has(model)
      == ((old widened).has(model)
        or (meeting.present.has(model) and @known(result, model) != @known(held, model)))
  }

  if held == incoming { return held }

  // Any value would do for a model that's on neither side. Joining keeps a uniform column uniform.
  joined = @derive(:join, held, incoming)
  (before, offered, both) = (@column(held), @column(incoming), @column(joined))
  var column = List.filled(@model_count, cells.unknown)
  for model in 0..@model_count {
    invariant every cell in column { @cells.has(cell) }
    invariant every done in 0..model {
      @cells.known(column[done]) == merged(
        meeting.present.has(done),
        meeting.arriving.has(done),
        @known(held, done),
        @known(incoming, done),
      )
    }

    invariant every other in 0..@model_count {
      widened.has(other)
        == ((old widened).has(other)
          or (other < model
            and meeting.present.has(other)
            and @cells.known(column[other]) != @known(held, other)))
    }

    is_present = meeting.present.has(model)
    if is_present != meeting.arriving.has(model) {
      column[model] = item(if is_present { before } else { offered }, model)
      continue
    }

    column[model] = item(both, model)
    if is_present and column[model] != item(before, model) { widened.add(model) }
  }

  @stored(column)
}
