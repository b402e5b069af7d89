// Finds the places that could stop a variant, and judges each variant by those that it reaches.
import ./features { Feature }
import ./graph { Graph, Node, NodeId }
import ./image { Image }
import ./instructions { Address }
import ./processor { Run, can_run, never_traps }
import ./soundness { loses, visits }
import ./variants { Variant, VariantSet }

pub type Hazard = needs(Feature) | invalid_word | unknown_target

pub fn Hazard.is_harmless_to(self, variant: Variant) -> Bool {
  self is :needs(feature) and variant.features.has(feature)
}

// `nodes` are those in which the variants of `reached_by` meet the hazard.
pub data Site {
  address: Address,
  hazard: Hazard,
  reached_by: VariantSet = VariantSet.new(),
  nodes: List<NodeId> = [],
}

pub type Verdict = safe | unsafe | unknown

// A variant that comes to this address would be stopped there, unless it has some feature.
spec fn is_hazard(image: Image, address: Address) -> Bool {
  instruction = image.instruction_at(address) else return true
  instruction.needs() is not none
}

spec fn needed_at(image: Image, address: Address) -> Feature? {
  (try image.instruction_at(address)).needs()
}

// The site names a feature just when its instruction needs one.
spec fn Site.fits(self, image: Image) -> Bool {
  needed_at(image, @address) == if @hazard is :needs(feature) { some(feature) } else { none }
}

spec fn is_listed(sites: [Site], address: Address, variant: Int) -> Bool {
  any site in sites { site.address == address and site.reached_by.has(variant) }
}

// Every optional instruction has a site, and so does each hazard that the graph has a variant
// reach.
pub spec fn lists_all(sites: [Site], image: Image, graph: Graph) -> Bool {
  (every site in sites { site.fits(image) })
    and (every address: Address {
      needed_at(image, address) is none or any site in sites { site.address == address }
    })
    and every address: Address, variant: Int {
      if loses(graph, variant, address)
          or (visits(graph, variant, address) and is_hazard(image, address)) {
        is_listed(sites, address, variant)
      }
    }
}

// Returns every optional instruction, reached or not, and each other hazard that is reached.
// They're in order of address.
pub fn find_sites(image: Image, graph: Graph) -> List<Site> {
  claim lists_all(result, image, graph)

  var sites = optional_sites(image)
  for id: NodeId, node in graph.nodes {
    invariant are_keyed(sites, image)
      and every address: Address { needed_at(image, address) is none or sites.has(address) }
    invariant every done in 0..Int(id) { records(sites, image, graph.nodes[done]) }

    record_node(edit sites, image, id, node)
  }

  listed = sites.values().sorted_by(site => site.address)
  prove every _, site in sites {
    any other in listed { identical(other, site) }
  }

  prove every site in listed {
    any _, other in sites { identical(other, site) }
  }

  prove every address: Address, variant: Int {
    if has_variant(sites, address, variant) { is_listed(listed, address, variant) }
  }

  listed
}

type Sites = Map<Address, Site>

spec fn are_keyed(sites: Sites, image: Image) -> Bool {
  every address, site in sites { site.address == address and site.fits(image) }
}

spec fn has_variant(sites: Sites, address: Address, variant: Int) -> Bool {
  sites.get(address) is some(site) and site.reached_by.has(variant)
}

spec fn keeps(sites: Sites, earlier: Sites) -> Bool {
  (every address: Address { sites.has(address) or not earlier.has(address) })
    and every address: Address, variant: Int {
      if has_variant(earlier, address, variant) { has_variant(sites, address, variant) }
    }
}

spec fn records(sites: Sites, image: Image, node: Node) -> Bool {
  every address: Address, variant: Int {
    is_met = node.entry.variants.has(variant)
      and node.block.first <= address <= node.block.last
      and is_hazard(image, address)
    if is_met or (node.lost.has(variant) and address == node.block.last) {
      has_variant(sites, address, variant)
    }
  }
}

fn optional_sites(image: Image) -> Sites {
  claim are_keyed(result, image)
    and every address: Address { needed_at(image, address) is none or result.has(address) }

  var sites = Sites()
  for at in 0..image.words.size {
    invariant are_keyed(sites, image) and every address: Address {
      address >= at or needed_at(image, address) is none or sites.has(address)
    }

    address = u16(at)
    feature = image.instruction_at(address)?.needs() else continue
    sites[address] = Site { address, hazard: :needs(feature) }
  }

  sites
}

fn record_node(edit sites: Sites, image: Image, id: NodeId, node: Node) {
  proved require are_keyed(sites, image)
  claim are_keyed(sites, image) and keeps(sites, old sites) and records(sites, image, node)

  for at in Int(node.block.first)..Int(node.block.last) + 1 {
    invariant every address: Address, variant: Int {
      if node.entry.variants.has(variant)
          and node.block.first <= address < at
          and is_hazard(image, address) {
        has_variant(sites, address, variant)
      }
    }

    if hazard_at(image, u16(at)) is some(hazard) {
      record(edit sites, image, u16(at), hazard, id, node.entry.variants)
    }
  }

  if not node.lost.is_empty() {
    record(
      edit sites,
      image,
      node.block.last,
      hazard_at(image, node.block.last) else :unknown_target,
      id,
      node.lost,
    )
  }
}

fn hazard_at(image: Image, address: Address) -> Hazard? {
  instruction = image.instruction_at(address) else return :invalid_word
  :needs(try instruction.needs())
}

fn record(
  edit sites: Sites,
  _image: Image,
  address: Address,
  hazard: Hazard,
  node: NodeId,
  variants: VariantSet,
) {
  proved require are_keyed(sites, _image) and Site { address, hazard }.fits(_image)
  claim are_keyed(sites, _image) and keeps(sites, old sites)
  claim every variant: Int {
    if variants.has(variant) { has_variant(sites, address, variant) }
  }

  edit site = sites.get_or_insert(address, Site { address, hazard })
  site.reached_by.add_all(variants)
  site.nodes.push(node)
}

// The rule that an approval rests on.
proof fn harmless_sites_never_trap(sites: [Site], graph: Graph, variant: Int) {
  require graph.is_finished(),
    lists_all(sites, graph.machine.image, graph),
    0 <= variant < graph.machine.fleet.size
  require every site in sites {
    not site.counts_against(variant, graph.machine.fleet[variant])
  }

  claim never_traps(graph.machine.image, graph.machine.fleet[variant].features)

  (image, features) = (graph.machine.image, graph.machine.fleet[variant].features)
  prove every address: Address {
    if is_listed(sites, address, variant) {
      needed_at(image, address) is some(feature) and features.has(feature)
    }
  }

  prove every run: Run {
    can_run(image, features, processor.after(image, features, run.inputs).pc)
  } by {
    soundness.every_run_is_visited(graph, variant, run.inputs)
  }
}

// Returns true if the variant at this position can't be approved because of this site.
pub fn Site.counts_against(self, position: Int, variant: Variant) -> Bool {
  @reached_by.has(position) and not @hazard.is_harmless_to(variant)
}

// Chooses a node in which the variant meets the hazard. It's the same whichever others are listed.
pub fn Site.first_node(self, graph: Graph, position: Int) -> NodeId {
  var candidates = @nodes.filter(id => {
    node = graph.nodes[id]
    if @hazard == :unknown_target {
      node.lost.has(position)
    } else {
      node.entry.variants.has(position)
    }
  })

  candidates.sort_with((a, b) => graph.precedes(a, b))
  candidates[0]
}

// Returns the verdict on each variant of the fleet.
pub fn verdicts_in(graph: Graph) -> List<Verdict> {
  claim result.size == graph.machine.fleet.size
  claim every position, variant in graph.machine.fleet {
    if graph.is_finished() and result[position] == :safe {
      never_traps(graph.machine.image, variant.features)
    }
  }

  sites = find_sites(graph.machine.image, graph)
  judged = judge(sites, graph.machine.fleet)
  prove every position, variant in graph.machine.fleet {
    if graph.is_finished() and judged[position] == :safe {
      never_traps(graph.machine.image, variant.features)
    }
  } by {
    harmless_sites_never_trap(sites, graph, position)
  }

  judged
}

fn judge(sites: [Site], fleet: [Variant]) -> List<Verdict> {
  claim result.size == fleet.size
  claim every position, variant in fleet {
    (result[position] == :safe) == every site in sites {
      if site.reached_by.has(position) {
        site.hazard is :needs(feature) and variant.features.has(feature)
      }
    }
  }

  List.filled_by(fleet.size, position => verdict(sites, position, fleet[position]))
}

// A model's verdict, from those of its variants.
pub fn worst(verdicts: [Verdict]) -> Verdict {
  claim (result == :safe) == every verdict in verdicts { verdict == :safe }
  claim (result == :unsafe) == any verdict in verdicts { verdict == :unsafe }

  if verdicts.has(:unsafe) { :unsafe } else if verdicts.has(:unknown) { :unknown } else { :safe }
}

fn verdict(sites: [Site], position: Int, variant: Variant) -> Verdict {
  // A variant is never called unsafe just because the analysis lost its way.
  claim (result == :unsafe) == any site in sites {
    site.counts_against(position, variant) and site.hazard != :unknown_target
  }

  if sites.any(site => site.counts_against(position, variant) and site.hazard != :unknown_target) {
    :unsafe
  } else if sites.any(site => site.counts_against(position, variant)) {
    :unknown
  } else {
    :safe
  }
}
