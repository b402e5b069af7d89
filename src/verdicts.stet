// Finds the places that could stop a model, and judges each model by those that it reaches.
import ./features { Feature }
import ./graph { Graph, NodeId }
import ./image { Image }
import ./instructions { Address }
import ./models { Model, ModelSet }

pub type Hazard = needs(Feature) | invalid_word | unknown_target

pub fn Hazard.is_harmless_to(self, model: Model) -> Bool {
  self is :needs(feature) and model.features.has(feature)
}

// `nodes` are those in which the models of `reached_by` meet the hazard.
pub data Site {
  address: Address,
  hazard: Hazard,
  reached_by: ModelSet = ModelSet.new(),
  nodes: List<NodeId> = [],
}

pub type Verdict = safe | unsafe | unknown

// Returns every optional instruction, reached or not, and each other hazard that is reached.
// They're in order of address.
pub fn find_sites(image: Image, graph: Graph) -> List<Site> {
  var sites = Map<Address, Site>()
  image.each_instruction((address, instruction) => {
    if instruction.needs() is some(feature) {
      sites[address] = Site { address, hazard: :needs(feature) }
    }
  })

  for id: NodeId, node in graph.nodes {
    for address in node.block.first..=node.block.last {
      match image.instruction_at(address) {
        none => record(edit sites, address, :invalid_word, id, node.entry.models)
        some(instruction) => if instruction.needs() is some(feature) {
          record(edit sites, address, :needs(feature), id, node.entry.models)
        }
      }
    }

    if not node.lost.is_empty() {
      record(edit sites, node.block.last, :unknown_target, id, node.lost)
    }
  }

  sites.values().sorted_by(site => site.address)
}

fn record(
  edit sites: Map<Address, Site>,
  address: Address,
  hazard: Hazard,
  node: NodeId,
  models: ModelSet,
) {
  edit site = sites.get_or_insert(address, Site { address, hazard })
  site.reached_by.add_all(models)
  site.nodes.push(node)
}

// Returns true if the model at this position can't be approved because of this site.
pub fn Site.counts_against(self, position: Int, model: Model) -> Bool {
  @reached_by.has(position) and not @hazard.is_harmless_to(model)
}

// Chooses a node in which the model meets the hazard. It's the same whichever others are listed.
pub fn Site.first_node(self, graph: Graph, position: Int) -> NodeId {
  var candidates = @nodes.filter(id => {
    node = graph.nodes[id]
    if @hazard == :unknown_target {
      node.lost.has(position)
    } else {
      node.entry.models.has(position)
    }
  })

  candidates.sort_with((a, b) => graph.precedes(a, b))
  candidates[0]
}

// Returns the models' verdicts, in the order of the table.
pub fn judge(sites: [Site], fleet: [Model]) -> List<Verdict> {
  claim result.size == fleet.size
  claim every position, model in fleet {
    (result[position] == :safe) == every site in sites {
      if site.reached_by.has(position) {
        site.hazard is :needs(feature) and model.features.has(feature)
      }
    }
  }

  List.filled_by(fleet.size, position => verdict(sites, position, fleet[position]))
}

fn verdict(sites: [Site], position: Int, model: Model) -> Verdict {
  // A model is never called unsafe just because the analysis lost its way.
  claim (result == :unsafe) == any site in sites {
    site.counts_against(position, model) and site.hazard != :unknown_target
  }

  if sites.any(site => site.counts_against(position, model) and site.hazard != :unknown_target) {
    :unsafe
  } else if sites.any(site => site.counts_against(position, model)) {
    :unknown
  } else {
    :safe
  }
}
