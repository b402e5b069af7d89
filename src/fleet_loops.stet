// The loops that each model is known to have. They can differ, since a computed jump's targets do,
// and one model's targets mustn't shape another's loops.
import ./graph { Graph }
import ./image { Image }
import ./loops { Loop }
import ./models { ModelSet }

pub type FleetLoops {
  pub readonly model_count: Size,
  // Each comes with the models that have it. Inner ones are first, in an order that doesn't depend
  // on which models are listed.
  pub readonly loops: List<(Loop, List<Size>)> = [],
  computed_jumps: Map<(Int, Int), ModelSet> = Map(),
}

pub fn FleetLoops.new(image: Image, model_count: Size) -> FleetLoops {
  FleetLoops { model_count, loops: FleetLoops { model_count }.find(image) }
}

// Adds the computed jumps that a search followed, and returns true if they change any loops.
pub fn FleetLoops.learn(edit self, found: Graph) -> Bool {
  image = found.machine.image
  for node in found.nodes {
    for edge in node.edges_in {
      from = found.nodes[edge.source].block.last
      if image.instruction_at(from) is some(:jump(target)) and target.base != 0 {
        @computed_jumps.get_or_insert((from, node.block.first), ModelSet.new()).add_all(edge.models)
      }
    }
  }

  if @computed_jumps.is_empty() { return false }
  now = @find(image)
  replace(edit @loops, now) != @loops
}

fn FleetLoops.find(self, image: Image) -> List<(Loop, List<Size>)> {
  all_jumps = @computed_jumps.keys().sorted()
  var groups = Map<List<(Int, Int)>, List<Size>>()
  for model in 0..@model_count {
    groups.get_or_insert(all_jumps.filter(jump => @computed_jumps[jump].has(model)), []).push(model)
  }

  var having = Map<Loop, List<Size>>()
  for jumps, models in groups {
    for found in loops.find(image, jumps) { having.get_or_insert(found, []).extend(models) }
  }

  having
    .map((found, models) => (copy found, models.sorted()))
    .sorted_by(((found, _)) => (found.size(), found.header))
}
