// Checks an image against a table, and words the result.
import unicode
import ./analysis
import ./features { FeatureSet }
import ./graph { Graph }
import ./guards
import ./image { Image }
import ./instructions { Address, address_text }
import ./models { Model }
import ./paths { Finder, Step }
import ./processor { never_traps }
import ./rosters { Roster }
import ./variants { VariantSet }
import ./verdicts { Hazard, Site, Verdict, find_sites, verdicts_in, worst }

pub type Report {
  image: read Image,
  roster: read Roster,
  graph: Graph,
  sites: List<Site>,
  guards: Map<Address, List<Address>>,
  pub readonly verdicts: List<Verdict>,  // One for each model.
}

pub spec fn no_unit_traps(image: Image, model: Model) -> Bool {
  every unit: FeatureSet {
    if model.allows(unit) { never_traps(image, unit) }
  }
}

pub fn Report.new(image: Image, roster: Roster) -> Report {
  claim result.verdicts.size == roster.models.size

  // Whatever its inputs are, no unit of an approved model comes to anything that it can't run.
  claim every index, model in roster.models {
    if result.verdicts[index] == :safe { no_unit_traps(image, model) }
  }

  var graph = analysis.explore(image, roster.fleet)
  judged = verdicts_in(graph)

  // The verdicts are proved of the graph as the search left it. The rest of the report describes
  // the code as it's written, so its sites have to be found after the merge.
  graph.merge_into_originals()
  sites = find_sites(image, graph)
  Report {
    image,
    roster,
    guards: guards.find(graph, roster.fleet, sites),
    verdicts: roster.positions.map(positions => worst(positions.map(position => judged[position]))),
    graph,
    sites,
  }
}

pub fn Report.write<E>(edit self, write: fn(Str) fails E) {
  claim @verdicts == old @verdicts

  write("Verdicts\n{@verdict_table()}")
  write("\nOptional instructions\n{@use_table()}")
  var finder = Finder.new()
  for site in @sites {
    stopped = @variants_stopped_by(site)
    variant = stopped.first() else continue
    path = finder.find(edit @graph, variant, site.first_node(@graph, variant))
    write(
      "\n{address_text(site.address)}  {@disassemble(site.address)}: {hazard_text(site.hazard)}\n"
    )
    write("  Affects {@roster.names_of(stopped).join(", ")}\n")
    write("  Path from reset on {@roster.fleet[variant].name}:\n{@path_table(path, site.address)}")
  }
}

fn Report.verdict_table(self) -> Text {
  aligned(List.filled_by(@roster.models.size, model => {
    [@roster.models[model].name, @verdicts[model].name, @reasons_against(model).join(", ")]
  }))
}

// Names the first site of each hazard, on any of the model's variants.
fn Report.reasons_against(self, model: Int) -> List<Text> {
  var first_sites = Map<Hazard, Address>()
  for site in @sites {
    is_stopped = @roster.positions[model].any(
      position => site.counts_against(position, @roster.fleet[position])
    )
    if is_stopped and not first_sites.has(site.hazard) { first_sites[site.hazard] = site.address }
  }

  first_sites.map((hazard, address) => "{hazard_text(hazard)} at {address_text(address)}")
}

fn hazard_text(hazard: Hazard) -> Text {
  match hazard {
    :needs(feature) => "needs {feature.name}"
    :invalid_word => "no instruction"
    :unknown_target => "unknown target"
  }
}

fn Report.use_table(self) -> Text {
  var lost = VariantSet.new()
  for site in @sites {
    if site.hazard == :unknown_target { lost.add_all(site.reached_by) }
  }

  var rows = List<List<Text>>()
  for site in @sites {
    if site.hazard is not :needs(_) { continue }
    rows.push([
      address_text(site.address),
      @disassemble(site.address),
      hazard_text(site.hazard),
      @status(site, lost),
    ])
  }

  if rows.is_empty() { "  none\n" } else { aligned(rows) }
}

// A variant that's `lost` reaches an unknown target, which could be this site.
fn Report.status(self, site: Site, lost: VariantSet) -> Text {
  if not @variants_stopped_by(site).is_empty() { return "UNGUARDED" }

  doubt = ", unless an unknown target leads to it"
  if site.reached_by.is_empty() {
    return "no listed model reaches it{if lost.is_empty() { "" } else { doubt }}"
  }

  if @roster.fleet.all(variant => site.hazard.is_harmless_to(variant)) {
    return "every listed model has it"
  }

  tests = @guards.get(site.address) else panic("something turned away the models that lack it")
  named = tests.map(guard => "{address_text(guard)} ({@disassemble(guard)})").join(", ")
  is_certain = lost.list().all(position => site.hazard.is_harmless_to(@roster.fleet[position]))
  "guarded by {named}{if is_certain { "" } else { doubt }}"
}

fn Report.variants_stopped_by(self, site: Site) -> List<Size> {
  site.reached_by.list().filter(position => site.counts_against(position, @roster.fleet[position]))
}

// Each row is a run of addresses, its last instruction, and what that does on this path.
fn Report.path_table(self, path: [Step], end: Address) -> Text {
  var rows = List<List<Text>>()
  for index, step in path {
    if step.follows_gap { rows.push(["...", "(some steps left out)"]) }

    block = @graph.nodes[step.node].block
    (last, outcome) = if path.get(index + 1) is some(next) {
      (block.last, @outcome(block.last, next))
    } else {
      (end, "<- here")
    }

    rows.push(["{address_text(block.first)}-{address_text(last)}", @disassemble(last), outcome])
  }

  aligned(rows)
}

fn Report.outcome(self, address: Address, next: Step) -> Text {
  destination = @graph.nodes[next.node].block.first
  match @image.instruction_at(address) {
    // A branch to the next address goes there on both of its sides.
    some(:branch(_, _, _, target)) if target != address +% 1 => if destination == target {
      "taken"
    } else {
      "not taken"
    }
    some(:call(_)) if next.from is some((_, :over_call(_))) => {
      target = next.chosen_target(@graph) else return "returns"
      "to {address_text(target)}, returns"
    }
    some(:call(_) | :jump(_) | :switch(_, _) | :branch(_, _, _, _)) =>
      "to {address_text(destination)}"
    else => ""
  }
}

fn Report.disassemble(self, address: Address) -> Text {
  if @image.instruction_at(address) is some(instruction) { return "{instruction}" }
  word = @image.words.get(address) else return "past the end of the image"
  "invalid word 0x{word.hex(8)}"
}

// The empty first column indents the table.
fn aligned(rows: [List<Text>]) -> Text { unicode.format_table(rows.map(row => [""] + row), []) }
