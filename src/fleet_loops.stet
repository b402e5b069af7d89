// The loops that each model is taken to have. A search can correct them, and does so for each model
// alone, so that one model's runs don't shape another's loops.
import ./contexts { Calls }
import ./graph { Graph }
import ./image { Image }
import ./instructions { Address }
import ./loops { Certainty, Loop }
import ./models { ModelSet, both, without }

pub type FleetLoops {
  pub readonly model_count: Size,
  // Each comes with the models that have it. Inner ones are first, in an order that doesn't depend
  // on which models are listed.
  pub readonly loops: List<(Loop, ModelSet)> = [],
  pub readonly guesses: Guesses = Guesses {},
  // The models that don't charge a loop for the repeats of uncounted ones inside it.
  pub readonly patient: ModelSet = ModelSet.new(),
  computed_jumps: Map<(Int, Int), ModelSet> = Map(),
}

// Some models for each header, as it's reached by each chain of calls.
pub type HeaderModels = Map<(Calls, Address), ModelSet>

// The models on which an uncertain loop is taken for a real one.
pub type Guesses { parts: HeaderModels = Map(), counters: Map<(Calls, Address), Tries> = Map() }

// The models that have ever guessed at a loop's counter, and those that now hold each guess.
type Tries { begun: ModelSet = ModelSet.new(), holding: List<ModelSet> = [] }

// Returns the models on which the loop is real, when it's reached by these calls.
pub fn Guesses.taking(self, uncertain: Loop, calls: Calls) -> ModelSet {
  key = (calls, uncertain.header)
  if uncertain.certainty is :retries(guess) {
    return @counters.get(key)?.holding.get(guess) else ModelSet.new()
  }

  without(@parts.get(key) else ModelSet.new(), @trying_a_counter(key))
}

fn Guesses.trying_a_counter(self, key: (Calls, Address)) -> ModelSet {
  var trying = ModelSet.new()
  tries = @counters.get(key) else return trying
  for holding in tries.holding { trying.add_all(holding) }
  trying
}

pub fn FleetLoops.new(image: Image, model_count: Size) -> FleetLoops {
  FleetLoops { model_count, loops: FleetLoops { model_count }.find(image) }
}

// Makes one kind of correction for each refused model, the surest first, since one misread loop can
// make others fail too. Returns the models that had one to make.
pub fn FleetLoops.correct(
  edit self,
  found: Graph,
  abandoned: HeaderModels,
  refused: ModelSet,
) -> ModelSet {
  var unchanged = copy refused
  unchanged.remove_all(@add_jumps(found, unchanged))
  unchanged.remove_all(@add_guesses(:likely, abandoned, unchanged))
  unchanged.remove_all(@add_guesses(:unlikely, abandoned, unchanged))
  without(copy refused, unchanged)
}

// Forgets all of these models' corrections.
pub fn FleetLoops.start_over(edit self, image: Image, models: ModelSet) {
  if models.is_empty() { return }

  @patient.remove_all(models)
  @forget_parts(_ => models)
  for _, edit tries in @guesses.counters {
    tries.begun.remove_all(models)
    for edit holding in tries.holding { holding.remove_all(models) }
  }

  for _, edit jumping in @computed_jumps { jumping.remove_all(models) }
  @loops = @find(image)
}

// Adds the computed jumps that these models took, and returns those whose loops that changes.
fn FleetLoops.add_jumps(edit self, found: Graph, models: ModelSet) -> ModelSet {
  image = found.machine.image
  for node in found.nodes {
    for edge in node.edges_in {
      from = found.nodes[edge.source].block.last
      if image.instruction_at(from) is some(:jump(target))
          and target.base != 0
          and edge.models.has_any(models) {
        @computed_jumps.get_or_insert((from, node.block.first), ModelSet.new())
          .add_all(both(edge.models, models))
      }
    }
  }

  var changed = ModelSet.new()
  if @computed_jumps.is_empty() { return changed }

  now = @find(image)
  var differences = Map<Loop, ModelSet>()
  for (listed, having) in replace(edit @loops, now) + @loops {
    differences.get_or_insert(listed, ModelSet.new()).toggle_all(having)
  }

  for _, differing in differences { changed.add_all(differing) }
  changed
}

// Where a loop was abandoned, guesses that it's really two. Returns the models that this is new to.
fn FleetLoops.add_guesses(
  edit self,
  certainty: Certainty,
  abandoned: HeaderModels,
  models: ModelSet,
) -> ModelSet {
  var offered = Map<Address, ModelSet>(), changed = ModelSet.new()
  for (listed, having) in @loops {
    if listed.certainty == certainty {
      offered.get_or_insert(listed.header, ModelSet.new()).add_all(both(having, models))
    }
  }

  for key, failing in abandoned {
    able = without(copy (offered.get(key.1) else continue), @guesses.trying_a_counter(key))
    for model in both(able, failing).list() {
      if @guesses.parts.get_or_insert(key, ModelSet.new()).add(model) { changed.add(model) }
    }
  }

  changed
}

// Returns the models that weren't patient already.
pub fn FleetLoops.make_patient(edit self, take models: ModelSet) -> ModelSet {
  models.remove_all(@patient)
  @patient.add_all(models)
  @forget_parts(_ => models)
  models
}

// What's just been corrected may be all that was wrong with a loop that was then split for nothing.
fn FleetLoops.forget_parts(edit self, models_at: fn(Address) -> ModelSet) {
  for key, edit guessing in @guesses.parts { guessing.remove_all(models_at(key.1)) }
}

// Guesses at the counter of each loop that was abandoned or `mixed`. As with other corrections, a
// model makes one kind at a time. Returns the models that this changes.
pub fn FleetLoops.guess_counters(
  edit self,
  abandoned: HeaderModels,
  mixed: HeaderModels,
  models: ModelSet,
) -> ModelSet {
  var offered = Map<Address, List<ModelSet>>(), changed = ModelSet.new()
  for (listed, having) in @loops {
    :retries(guess) = listed.certainty else continue
    edit able = offered.get_or_insert(listed.header, [])
    able.grow_to(guess + 1, ModelSet.new())
    able[guess].add_all(having)
  }

  var doubted = copy mixed
  for key, failing in abandoned { doubted.get_or_insert(key, ModelSet.new()).add_all(failing) }

  tangled = in_deep_recursion(doubted)
  for key, edit failing in doubted { failing.remove_all(tangled.get(key.1) else continue) }

  for turn in Turn.all {
    waiting = without(copy models, changed)
    for key, failing in if turn == :first { doubted } else { abandoned } {
      able = offered.get(key.1) else continue
      edit tries = @guesses.counters.get_or_insert(key, Tries {})
      changed.add_all(tries.take_turn(turn, able, both(copy failing, waiting)))
    }

    // A loop that has guesses at its counter is put right by those.
    if turn == :first {
      @forget_parts(
        header => without(copy changed, offered.get(header)?.first() else ModelSet.new())
      )
    }
  }

  changed
}

// Returns the models that reach each header by a deep chain, unless that's plainly for its many
// callers. In tangled recursion a guess seldom helps, and each search finds more chains to guess
// for.
fn in_deep_recursion(reached: HeaderModels) -> Map<Address, ModelSet> {
  var deep = Map<Address, ModelSet>(), plain = Map<Address, ModelSet>()
  for (calls, header), models in reached {
    edit kind = if calls.is_deep() { deep } else { plain }
    kind.get_or_insert(header, ModelSet.new()).add_all(models)
  }

  for (calls, header), models in reached {
    is_recursive = Set.of(calls.addresses).size < calls.addresses.size
    if is_recursive and edit plain.get(header) is some(others) { others.remove_all(models) }
  }

  for header, edit models in deep { models.remove_all(plain.get(header) else continue) }
  deep
}

// A loop gets its first guess, or its next, or goes back to having none.
type Turn = first | next | undo

// `able` has the models that have each guess to make. Returns the models that take the turn.
fn Tries.take_turn(edit self, turn: Turn, able: [ModelSet], models: ModelSet) -> ModelSet {
  @holding.grow_to(able.size, ModelSet.new())
  var moved = ModelSet.new()
  for model in models.iter() {
    held = @holding.find_where(holders => holders.has(model))
    next = if held is some(guess) { guess + 1 } else { 0 }
    has_next = able.get(next) is some(having) and having.has(model)
    is_due = match turn {
      :first => has_next and @begun.add(model)
      :next => has_next and held is not none
      :undo => held is not none
    }

    if not is_due { continue }
    if held is some(guess) { @holding[guess].remove(model) }
    if has_next { @holding[next].add(model) }
    moved.add(model)
  }

  moved
}

fn FleetLoops.find(self, image: Image) -> List<(Loop, ModelSet)> {
  all_jumps = @computed_jumps.keys().sorted()
  var groups = Map<List<(Int, Int)>, ModelSet>()
  for model in 0..@model_count {
    own = all_jumps.filter(jump => @computed_jumps[jump].has(model))
    groups.get_or_insert(own, ModelSet.new()).add(model)
  }

  var having = Map<Loop, ModelSet>()
  for jumps, models in groups {
    for found in loops.find(image, jumps) {
      having.get_or_insert(found, ModelSet.new()).add_all(models)
    }
  }

  having.into_list().sorted_by(((found, _)) => (found.size(), found.latches[0], found.header))
}
