// What a register or a word of RAM holds, on all of the models at once.
//
// Each distinct value is stored once, so a value is copied and compared as one number. No operation
// lets what one model holds affect what another does.
import ./known_bits { KnownBits, anything, exactly }
import ./models { ModelSet }

pub type Value = distinct u32

pub const zero = Value(0)
pub const unknown = Value(1)

// A column has an item for each model, or else just one if it's the same for them all, as most are.
pub type Values {
  pub readonly model_count: Size,
  pub readonly everyone: ModelSet,
  columns: Map<List<KnownBits>, ()>,
}
  claim every model: Int { @everyone.has(model) == (0 <= model < @model_count) }
  claim @model_count > 0 and @columns.size >= 2
  claim @columns.size >= 2
    and @columns.entry_list()[0].key == [exactly(0)]
    and @columns.entry_list()[1].key == [anything]

pub fn Values.has(self, value: Value) -> Bool { Int(value) < @columns.size }

// What's known of the value on one model. The claims below give each result in these terms, from
// that model's operands alone.
pub spec fn Values.bits(self, value: Value, model: Int) -> KnownBits {
  if not @has(value) { return anything }
  column = @columns.entry_list()[Int(value)].key
  column.get(if column.size == 1 { 0 } else { model }) else anything
}

// Every earlier value still means what it did.
pub spec fn Values.extends(self, earlier: Values) -> Bool {
  @model_count == earlier.model_count
    and @columns.size >= earlier.columns.size
    and every value: Value, model: Int {
      if earlier.has(value) { @bits(value, model) == earlier.bits(value, model) }
    }
}

// Two sets of models that meet at a place in the code. A model may be in both.
pub data Meeting { present: read ModelSet, arriving: read ModelSet }

pub fn Values.new(model_count: Size) -> Values {
  require model_count > 0
  claim result.model_count == model_count

  var columns = Map<List<KnownBits>, ()>()
  columns[[exactly(0)]] = ()
  columns[[anything]] = ()
  Values { model_count, everyone: ModelSet.new().complement(model_count), columns }
}

pub fn Values.uniform(edit self, bits: KnownBits) -> Value {
  claim @extends(old self) and @has(result)
  claim every model in 0..@model_count { @bits(result, model) == bits }

  @stored([bits])
}

pub fn Values.per_model(edit self, column: [KnownBits]) -> Value {
  require column.size == @model_count
  claim @extends(old self) and @has(result)
  claim every model in 0..@model_count { @bits(result, model) == column[model] }

  if column.all(bits => bits == column[0]) { @uniform(column[0]) } else { @stored(column) }
}

fn Values.stored(edit self, column: [KnownBits]) -> Value {
  claim @extends(old self) and @has(result) and @columns.entry_list()[Int(result)].key == column

  Value(@columns.position_or_insert(column, ()))
}

fn Values.column(self, value: Value) -> [KnownBits] { @columns.key_at(Int(value)) }

fn item(column: [KnownBits], model: Int) -> KnownBits {
  if column is [only] { only } else { column[model] }
}

pub fn Values.on(self, value: Value, model: Int) -> KnownBits {
  claim result == @bits(value, model)

  item(@column(value), model)
}

// Returns the least and the greatest number that the value may be, on any model.
pub fn Values.extremes(self, value: Value) -> (u16, u16) {
  claim every model in 0..@model_count {
    result.0 <= @bits(value, model).low and @bits(value, model).high <= result.1
  }

  var least = u16.max_value(), greatest = u16(0)
  for model in 0..@model_count {
    bits = @on(value, model)
    least = min(least, bits.low)
    greatest = max(greatest, bits.high)
  }

  (least, greatest)
}

pub fn Values.combine(
  edit self,
  a: Value,
  b: Value,
  f: fn(KnownBits, KnownBits) -> KnownBits,
) -> Value {
  claim @extends(old self) and @has(result)
  claim every model in 0..@model_count {
    @bits(result, model) == f((old self).bits(a, model), (old self).bits(b, model))
  }

  left = @column(a)
  right = @column(b)
  if left is [x] and right is [y] { return @uniform(f(x, y)) }
  @per_model(List.filled_by(@model_count, model => f(item(left, model), item(right, model))))
}

pub fn Values.join(edit self, a: Value, b: Value) -> Value {
  require @has(a)
  claim @extends(old self) and @has(result)
  claim every model in 0..@model_count {
    @bits(result, model) == (old self).bits(a, model).join((old self).bits(b, model))
  }

  if a == b { a } else { @combine(a, b, (x, y) => x.join(y)) }
}

// Returns those of the models on which the two values pass the test.
pub fn Values.filter(
  self,
  models: ModelSet,
  a: Value,
  b: Value,
  passes: fn(KnownBits, KnownBits) -> Bool,
) -> ModelSet {
  claim every model in 0..@model_count {
    result.has(model) == (models.has(model) and passes(@bits(a, model), @bits(b, model)))
  }

  left = @column(a)
  right = @column(b)
  if left is [x] and right is [y] {
    return if passes(x, y) { models } else { ModelSet.new() }
  }

  var passing = ModelSet.new()
  listed = models.list()
  for index, model in listed {
    invariant every other in 0..@model_count {
      passing.has(other)
        == ((any done in 0..index { listed[done] == other })
          and passes(@bits(a, other), @bits(b, other)))
    }

    if passes(item(left, model), item(right, model)) { passing.add(model) }
  }

  passing
}

pub fn Values.maybe_nonzero(self, value: Value) -> ModelSet {
  claim every model in 0..@model_count { result.has(model) == (@bits(value, model).high != 0) }

  @filter(@everyone, value, zero, (bits, _) => bits.high != 0)
}

// Divides the models by what the value is on each.
pub fn Values.groups(self, value: Value, models: ModelSet) -> List<(KnownBits, ModelSet)> {
  claim every group in result {
    every model in 0..@model_count {
      group.1.has(model) == (models.has(model) and @bits(value, model) == group.0)
    }
  }

  claim every model in 0..@model_count {
    if models.has(model) {
      any group in result { group.1.has(model) }
    }
  }

  claim every later in 0..result.size {
    every earlier in 0..later { result[earlier].0 != result[later].0 }
  }

  column = @column(value)
  if column is [only] { return [(only, models)] }

  var groups = Map<KnownBits, ModelSet>()
  for model in 0..@model_count {
    invariant every bits, group in groups {
      every other in 0..@model_count {
        group.has(other) == (other < model and models.has(other) and @bits(value, other) == bits)
      }
    }

    invariant every other in 0..model {
      if models.has(other) { groups.has(@bits(value, other)) }
    }

    if models.has(model) {
      groups.get_or_insert(column[model], ModelSet.new()).add(model)
    }
  }

  groups.into_list()
}

// Returns a value that is `inside` on these models, and `outside` on the others.
pub fn Values.select(edit self, models: ModelSet, inside: Value, outside: Value) -> Value {
  require @has(inside) and @has(outside)
  claim @extends(old self) and @has(result)
  claim every model in 0..@model_count {
    @bits(result, model) == (old self).bits(if models.has(model) { inside } else { outside }, model)
  }

  if inside == outside or models.is_empty() { return outside }
  if models.has_all(@everyone) { return inside }
  @per_model(
    List.filled_by(
      @model_count,
      model => @on(if models.has(model) { inside } else { outside }, model),
    )
  )
}

// What a merge leaves on one model.
pub spec fn merged(
  is_present: Bool,
  arrives: Bool,
  held: KnownBits,
  incoming: KnownBits,
) -> KnownBits {
  if is_present == arrives { held.join(incoming) } else if is_present { held } else { incoming }
}

// Returns a value that covers `held` on the models that are present, and `incoming` on those that
// arrive. Adds to `widened` each model that was present, and of which less is now known.
pub fn Values.merge(
  edit self,
  meeting: Meeting,
  held: Value,
  incoming: Value,
  edit widened: ModelSet,
) -> Value {
  require @has(held) and @has(incoming)
  claim @extends(old self) and @has(result)
  claim every model in 0..@model_count {
    @bits(result, model) == merged(
      meeting.present.has(model),
      meeting.arriving.has(model),
      (old self).bits(held, model),
      (old self).bits(incoming, model),
    )
  }

  claim every model in 0..@model_count {
    widened.has(model)
      == ((old widened).has(model)
        or (meeting.present.has(model) and @bits(result, model) != @bits(held, model)))
  }

  if held == incoming { return held }

  before = @column(held)
  offered = @column(incoming)
  var column = List.filled(@model_count, anything)
  for model in 0..@model_count {
    invariant every done in 0..model {
      column[done] == merged(
        meeting.present.has(done),
        meeting.arriving.has(done),
        @bits(held, done),
        @bits(incoming, done),
      )
    }

    invariant every other in 0..@model_count {
      widened.has(other)
        == ((old widened).has(other)
          or (other < model and meeting.present.has(other) and column[other] != @bits(held, other)))
    }

    (was, comes) = (item(before, model), item(offered, model))
    is_present = meeting.present.has(model)
    if is_present != meeting.arriving.has(model) {
      column[model] = if is_present { was } else { comes }
      continue
    }

    // Any value would do for a model that's on neither side. Joining keeps a uniform column
    // uniform.
    column[model] = was.join(comes)
    if is_present and column[model] != was { widened.add(model) }
  }

  @per_model(column)
}
