// The loops that each model is taken to have. A search can correct them, and does so for each model
// alone, so that one model's runs don't shape another's loops.
import ./contexts { Calls }
import ./graph { Graph }
import ./image { Image }
import ./instructions { Address }
import ./loops { Certainty, Loop }
import ./models { ModelSet, both }

pub type FleetLoops {
  pub readonly model_count: Size,
  // Each comes with the models that have it. Inner ones are first, in an order that doesn't depend
  // on which models are listed.
  pub readonly loops: List<(Loop, ModelSet)> = [],
  // The models on which an uncertain loop is taken for a real one.
  pub readonly guesses: HeaderModels = Map(),
  computed_jumps: Map<(Int, Int), ModelSet> = Map(),
}

// Some models for each header, as it's reached by each chain of calls.
pub type HeaderModels = Map<(Calls, Address), ModelSet>

pub fn FleetLoops.new(image: Image, model_count: Size) -> FleetLoops {
  FleetLoops { model_count, loops: FleetLoops { model_count }.find(image) }
}

// Makes one kind of correction for each refused model, the surest first, since one misread loop can
// make others fail too. Returns the models that have none left to make.
pub fn FleetLoops.correct(
  edit self,
  found: Graph,
  abandoned: HeaderModels,
  refused: ModelSet,
) -> ModelSet {
  var unchanged = copy refused
  unchanged.remove_all(@add_jumps(found, unchanged))
  unchanged.remove_all(@add_guesses(:likely, abandoned, unchanged))
  unchanged.remove_all(@add_guesses(:unlikely, abandoned, unchanged))
  unchanged
}

// Adds the computed jumps that these models took, and returns those whose loops that changes.
fn FleetLoops.add_jumps(edit self, found: Graph, models: ModelSet) -> ModelSet {
  image = found.machine.image
  for node in found.nodes {
    for edge in node.edges_in {
      from = found.nodes[edge.source].block.last
      if image.instruction_at(from) is some(:jump(target))
          and target.base != 0
          and edge.models.has_any(models) {
        @computed_jumps.get_or_insert((from, node.block.first), ModelSet.new())
          .add_all(both(edge.models, models))
      }
    }
  }

  var changed = ModelSet.new()
  if @computed_jumps.is_empty() { return changed }

  now = @find(image)
  var differences = Map<Loop, ModelSet>()
  for (listed, having) in replace(edit @loops, now) + @loops {
    differences.get_or_insert(listed, ModelSet.new()).toggle_all(having)
  }

  for _, differing in differences { changed.add_all(differing) }
  changed
}

// Where a loop was abandoned, guesses that it's really two. Returns the models that this is new to.
fn FleetLoops.add_guesses(
  edit self,
  certainty: Certainty,
  abandoned: HeaderModels,
  models: ModelSet,
) -> ModelSet {
  var offered = Map<Address, ModelSet>(), changed = ModelSet.new()
  for (listed, having) in @loops {
    if listed.certainty == certainty {
      offered.get_or_insert(listed.header, ModelSet.new()).add_all(both(having, models))
    }
  }

  for key, failing in abandoned {
    able = offered.get(key.1) else continue
    for model in both(able, failing).list() {
      if @guesses.get_or_insert(key, ModelSet.new()).add(model) { changed.add(model) }
    }
  }

  changed
}

fn FleetLoops.find(self, image: Image) -> List<(Loop, ModelSet)> {
  all_jumps = @computed_jumps.keys().sorted()
  var groups = Map<List<(Int, Int)>, ModelSet>()
  for model in 0..@model_count {
    own = all_jumps.filter(jump => @computed_jumps[jump].has(model))
    groups.get_or_insert(own, ModelSet.new()).add(model)
  }

  var having = Map<Loop, ModelSet>()
  for jumps, models in groups {
    for found in loops.find(image, jumps) {
      having.get_or_insert(found, ModelSet.new()).add_all(models)
    }
  }

  having.into_list().sorted_by(((found, _)) => (found.size(), found.latches[0], found.header))
}
