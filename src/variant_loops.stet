// The loops that each variant has. They differ, because a jump through a register can close a loop,
// and one variant's jumps mustn't shape another's loops.
import ./graph { Graph }
import ./guesses { Offers }
import ./image { Image }
import ./loops { Loop }
import ./variants { VariantSet, both }

pub type VariantLoops {
  pub readonly variant_count: Size,
  // Each comes with the variants that have it. Inner ones are first, in an order that doesn't
  // depend on which variants are listed.
  pub readonly loops: List<(Loop, VariantSet)> = [],
  computed_jumps: Map<(Int, Int), VariantSet> = Map(),
}

pub fn VariantLoops.new(image: Image, variant_count: Size) -> VariantLoops {
  VariantLoops { variant_count, loops: VariantLoops { variant_count }.find(image) }
}

// Adds the computed jumps that these variants took, and returns those whose loops that changes.
pub fn VariantLoops.add_jumps(edit self, found: Graph, variants: VariantSet) -> VariantSet {
  image = found.machine.image
  for node in found.nodes {
    for edge in node.edges_in {
      from = found.nodes[edge.source].block.last
      if image.instruction_at(from) is some(:jump(target))
          and target.base != 0
          and edge.variants.has_any(variants) {
        @computed_jumps.get_or_insert((from, node.block.first), VariantSet.new())
          .add_all(both(edge.variants, variants))
      }
    }
  }

  var changed = VariantSet.new()
  if @computed_jumps.is_empty() { return changed }

  now = @find(image)
  var differences = Map<Loop, VariantSet>()
  for (listed, having) in replace(edit @loops, now) + @loops {
    differences.get_or_insert(listed, VariantSet.new()).toggle_all(having)
  }

  for _, differing in differences { changed.add_all(differing) }
  changed
}

pub fn VariantLoops.forget_jumps(edit self, image: Image, variants: VariantSet) {
  for _, edit jumping in @computed_jumps { jumping.remove_all(variants) }
  @loops = @find(image)
}

pub fn VariantLoops.offers(self) -> Offers {
  var offers = Offers()
  for (listed, having) in @loops {
    if listed.certainty == :certain { continue }
    offers.get_or_insert((listed.header, listed.certainty), VariantSet.new()).add_all(having)
  }

  offers
}

fn VariantLoops.find(self, image: Image) -> List<(Loop, VariantSet)> {
  all_jumps = @computed_jumps.keys().sorted()
  var groups = Map<List<(Int, Int)>, VariantSet>()
  for variant in 0..@variant_count {
    own = all_jumps.filter(jump => @computed_jumps[jump].has(variant))
    groups.get_or_insert(own, VariantSet.new()).add(variant)
  }

  var having = Map<Loop, VariantSet>()
  for jumps, variants in groups {
    for found in loops.find(image, jumps) {
      having.get_or_insert(found, VariantSet.new()).add_all(variants)
    }
  }

  having.into_list().sorted_by(((found, _)) => (found.size(), found.latches[0], found.header))
}
