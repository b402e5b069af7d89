// Checks an image against a table, and words the result.
import unicode
import ./analysis
import ./graph { Graph }
import ./guards
import ./image { Image }
import ./instructions { Address, address_text }
import ./models { Model }
import ./verdicts { Hazard, Site, Verdict, find_sites, judge }

pub type Report {
  image: read Image,
  fleet: [Model],
  graph: Graph,
  sites: List<Site>,
  guards: Map<Address, List<Address>>,
  pub readonly verdicts: List<Verdict>,
}

pub fn Report.new(image: Image, fleet: [Model]) -> Report {
  graph = analysis.explore(image, fleet)
  sites = find_sites(image, graph)
  Report {
    image,
    fleet,
    guards: guards.find(graph, fleet, sites),
    verdicts: judge(sites, fleet),
    graph,
    sites,
  }
}

pub fn Report.write<E>(edit self, write: fn(Str) fails E) {
  write("Verdicts\n{@verdict_table()}")
  write("\nOptional instructions\n{@use_table()}")
}

fn Report.verdict_table(self) -> Text {
  aligned(List.filled_by(@fleet.size, position => {
    [@fleet[position].name, @verdicts[position].name, @reasons_against(position).join(", ")]
  }))
}

// Names the first site of each hazard.
fn Report.reasons_against(self, position: Int) -> List<Text> {
  var first_sites = Map<Hazard, Address>()
  for site in @sites {
    if site.counts_against(position, @fleet[position]) and not first_sites.has(site.hazard) {
      first_sites[site.hazard] = site.address
    }
  }

  first_sites.map((hazard, address) => "{hazard_text(hazard)} at {address_text(address)}")
}

fn hazard_text(hazard: Hazard) -> Text {
  match hazard {
    :needs(feature) => "needs {feature.name}"
    :invalid_word => "no instruction"
    :unknown_target => "unknown target"
  }
}

fn Report.use_table(self) -> Text {
  var rows = List<List<Text>>()
  for site in @sites {
    if site.hazard is not :needs(_) { continue }
    rows.push([
      address_text(site.address),
      @disassemble(site.address),
      hazard_text(site.hazard),
      @status(site),
    ])
  }

  if rows.is_empty() { "  none\n" } else { aligned(rows) }
}

fn Report.status(self, site: Site) -> Text {
  if site.reached_by.is_empty() { return "no listed model reaches it" }
  if not @models_stopped_by(site).is_empty() { return "UNGUARDED" }
  tests = @guards.get(site.address) else return "every listed model has it"
  "guarded by {tests.map(guard => "{address_text(guard)} ({@disassemble(guard)})").join(", ")}"
}

fn Report.models_stopped_by(self, site: Site) -> List<Size> {
  site.reached_by.list().filter(position => site.counts_against(position, @fleet[position]))
}

fn Report.disassemble(self, address: Address) -> Text {
  if @image.instruction_at(address) is some(instruction) { return "{instruction}" }
  word = @image.words.get(address) else return "past the end of the image"
  "invalid word 0x{word.hex(8)}"
}

// The empty first column indents the table.
fn aligned(rows: [List<Text>]) -> Text { unicode.format_table(rows.map(row => [""] + row), []) }
