// What a register or a word of RAM holds, on all of the models at once.
//
// Each distinct value is stored once, so a value is copied and compared as one number. No operation
// lets what one model holds affect what another does.
import ./known_bits { KnownBits, anything, exactly }
import ./models { ModelSet }

pub type Value = distinct u32

pub const zero = Value(0)
pub const unknown = Value(1)

// A column has an item for each model, or else just one if it's the same for them all, as most are.
pub type Values { model_count: Size, columns: Map<List<KnownBits>, ()> }

// Two sets of models that meet at a place in the code. A model may be in both.
pub data Meeting { present: read ModelSet, arriving: read ModelSet }

pub fn Values.new(model_count: Size) -> Values {
  require model_count > 0

  Values { model_count, columns: Map.of_pairs([([exactly(0)], ()), ([anything], ())]) }
}

pub fn Values.uniform(edit self, bits: KnownBits) -> Value { @stored([bits]) }

pub fn Values.per_model(edit self, column: [KnownBits]) -> Value {
  require column.size == @model_count

  if column.all(bits => bits == column[0]) { @uniform(column[0]) } else { @stored(column) }
}

fn Values.stored(edit self, column: [KnownBits]) -> Value {
  Value(@columns.position_or_insert(column, ()))
}

fn Values.column(self, value: Value) -> [KnownBits] { @columns.key_at(Int(value)) }

fn item(column: [KnownBits], model: Int) -> KnownBits {
  if column is [only] { only } else { column[model] }
}

pub fn Values.on(self, value: Value, model: Int) -> KnownBits { item(@column(value), model) }

pub fn Values.combine(
  edit self,
  a: Value,
  b: Value,
  f: fn(KnownBits, KnownBits) -> KnownBits,
) -> Value {
  left = @column(a)
  right = @column(b)
  if left is [x] and right is [y] { return @uniform(f(x, y)) }
  @per_model(List.filled_by(@model_count, model => f(item(left, model), item(right, model))))
}

// Returns those of the models on which the two values pass the test.
pub fn Values.filter(
  self,
  models: ModelSet,
  a: Value,
  b: Value,
  passes: fn(KnownBits, KnownBits) -> Bool,
) -> ModelSet {
  left = @column(a)
  right = @column(b)
  if left is [x] and right is [y] {
    return if passes(x, y) { models } else { ModelSet.new() }
  }

  var passing = ModelSet.new()
  for model in models.iter() {
    if passes(item(left, model), item(right, model)) { passing.add(model) }
  }

  passing
}

pub fn Values.maybe_nonzero(self, value: Value) -> ModelSet {
  @filter(ModelSet.new().complement(@model_count), value, zero, (bits, _) => bits.high != 0)
}

// Divides the models by what the value is on each.
pub fn Values.groups(self, value: Value, models: ModelSet) -> List<(KnownBits, ModelSet)> {
  column = @column(value)
  if column is [only] { return [(only, models)] }

  var groups = Map<KnownBits, ModelSet>()
  for model in models.iter() {
    groups.get_or_insert(column[model], ModelSet.new()).add(model)
  }

  groups.into_list()
}

// Returns a value that is `inside` on these models, and `outside` on the others.
pub fn Values.select(edit self, models: ModelSet, inside: Value, outside: Value) -> Value {
  if inside == outside or models.is_empty() { return outside }
  if models.count() == @model_count { return inside }
  @per_model(
    List.filled_by(
      @model_count,
      model => @on(if models.has(model) { inside } else { outside }, model),
    )
  )
}

// Returns a value that covers `held` on the models that are present, and `incoming` on those that
// arrive. Adds to `widened` each model that was present, and of which less is now known.
pub fn Values.merge(
  edit self,
  meeting: Meeting,
  held: Value,
  incoming: Value,
  edit widened: ModelSet,
) -> Value {
  if held == incoming { return held }

  before = @column(held)
  offered = @column(incoming)
  merged = List.filled_by(@model_count, model => {
    (was, comes) = (item(before, model), item(offered, model))
    is_present = meeting.present.has(model)
    if is_present != meeting.arriving.has(model) {
      return if is_present { was } else { comes }
    }

    // Any value would do for a model that's on neither side. Joining keeps a uniform column
    // uniform.
    joined = was.join(comes)
    if is_present and joined != was { widened.add(model) }
    joined
  })

  @per_model(merged)
}
