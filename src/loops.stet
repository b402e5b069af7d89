// Finds an image's loops, wherever their parts are placed.
import graph { Graph, UnionFind }
import ./counters { Body }
import ./flow
import ./image { Image }
import ./instructions { Address, Condition, Pointer, Register }

// Each case of a main loop's switch looks like one more loop around the others, and nested loops
// are costly to try. So the latches beyond this many loops all go to the outermost.
const max_per_header = 4

// Each guess at a loop's counter can cost a search.
const max_guesses = 3

pub data Stretch { first: Address, last: Address }

fn Stretch.size(self) -> Int { Int(@last) + 1 - @first }
pub fn Stretch.has(self, address: Address) -> Bool { @first <= address <= @last }

// Each pass begins at `header`, and the `latches` are the instructions that go back to it. `body`
// is in order of address, and includes any inner loops, but no helpers. `text` is what would be
// copied to write out a pass, which may include code that only leads out of the loop.
pub data Loop {
  header: Address,
  latches: List<Address>,
  body: List<Stretch>,
  text: Stretch,
  certainty: Certainty = :certain,
}

// An uncertain loop may only be one more way to end a larger loop's pass.
// One that `retries` is made of all the ways to try its pass again, by one guess at its counter.
pub type Certainty = certain | likely | unlikely | retries(guess: Size)

pub fn Loop.has(self, address: Address) -> Bool {
  @body.get(@body.partition_point(stretch => stretch.last < address)) is some(nearest)
    and nearest.has(address)
}

pub fn Loop.addresses(self) -> List<Address> {
  @body.flat_map(stretch => List.filled_by(stretch.size(), offset => stretch.first + u16(offset)))
}

pub fn Loop.size(self) -> Int { @body.sum(stretch => stretch.size()) }

pub fn Loop.may_leave(self, steps: Graph, address: Address) -> Bool {
  steps.successors(address).any(next => not @has(u16(next)))
}

pub fn Loop.is_endless(self, steps: Graph) -> Bool {
  not @addresses().any(address => @may_leave(steps, address))
}

// Returns what's compared by each branch that may leave the loop.
pub fn Loop.exit_tests(self, image: Image) -> List<(Condition, Register, Register)> {
  @addresses().filter_map(address => {
    some(:branch(condition, a, b, target)) = image.instruction_at(address) else return none
    if @has(target) and @has(address +% 1) { none } else { (condition, a, b) }
  })
}

// An instruction, or the largest loop that's known to begin with it. `entrances` has the source of
// each edge that leads in, and `exits` counts those that lead out.
type Region { body: List<Stretch>, entrances: List<Address>, exits: Int }

// `order` is the reverse postorder of the addresses, in which a header comes before the rest of its
// loop. `ranks` are the positions in it, and `joined` has a set of those for each region.
type Regions {
  forward: Graph,
  backward: Graph,
  order: List<u32>,
  ranks: List<Size>,
  joined: UnionFind,
  by_address: List<Region>,
}

// Inner loops come before those that hold them.
pub fn find(image: Image, computed_jumps: [(Int, Int)] = []) -> List<Loop> {
  var regions = Regions.new(image, flow.steps(image, computed_jumps)), found = List<Loop>()
  for header in regions.order.reversed() { found.append(regions.loops_at(image, u16(header))) }
  found
}

fn Regions.new(image: Image, steps: Graph) -> Regions {
  var starts: List<Int> = [0]
  starts.append(flow.calls(image).map(call => call.1))
  starts.append(List.filled_by(image.words.size, address => address))

  // allow(slow-guard): it runs once
  order = steps.postorder(starts).reversed()

  var ranks = List.filled(order.size, Size(0))
  for rank, address in order { ranks[address] = rank }

  backward = steps.reversed()
  by_address = List.filled_by(order.size, address => Region {
    body: [Stretch { first: u16(address), last: u16(address) }],
    entrances: backward.successors(address).map(source => u16(source)),
    exits: steps.successors(address).size,
  })

  Regions { forward: steps, backward, order, ranks, joined: UnionFind.new(), by_address }
}

// Several loops may share a header, as when a body begins by waiting for a device. A latch closes
// an outer loop if every way out of the loop so far leads on to it. Otherwise it's one more way to
// end the same pass.
fn Regions.loops_at(edit self, image: Image, header: Address) -> List<Loop> {
  latches = @by_address[header].entrances.filter(source => @ranks[source] >= @ranks[header])
  @by_address[header].entrances.retain(source => @ranks[source] < @ranks[header])

  var found = List<Loop>()
  for latch in latches {
    is_outer = @close(header, latch) and found.size < max_per_header
    var own: List<Address> = [latch]
    if not is_outer and found.pop() is some(same) { own = same.latches + own }
    body = @by_address[header].body
    found.push(Loop { header, latches: own, body, text: text_of(image, header, body) })
  }

  found.filter_map(whole => @uncertain_part(image, whole))
    + found.flat_map(whole => @retrying_parts(image, whole))
    + found
}

// An inner loop that has a way out of both, such as a wait that can time out, looks like a part of
// the outer one. Its latch would come first, or be placed out of line.
fn Regions.uncertain_part(self, image: Image, whole: Loop) -> Loop? {
  [first, .., last] = whole.latches else return none
  parts = [first, last].map(latch => {
    part = @part(image, whole, [latch])
    stores = part.addresses().any(at => image.instruction_at(at) is some(:store(_, _)))
    Loop { ..part, certainty: if stores { :unlikely } else { :likely } }
  })

  parts
    .filter(part => part.body != whole.body)
    .min_by(part => (part.certainty != :likely, part.size()))
}

// Returns the ways to part the latches that try a pass again from those that end it, the likeliest
// first. A counter is often an index, and is mostly used as one once a pass has stopped trying.
fn Regions.retrying_parts(self, image: Image, whole: Loop) -> List<Loop> {
  if whole.latches.size == 1 { return [] }

  body = Body { image, steps: @forward, whole }
  var choices = List<(Bool, Loop)>()
  for counter in body.counters() {
    latches = body.retries(counter)
    if 0 < latches.size < whole.latches.size
        and choices.all(((_, part)) => part.latches != latches) {
      choices.push((counter.is_index, @part(image, whole, latches)))
    }
  }

  choices.retain(((_, part)) => part.body != whole.body)
  choices.sort_by(((is_index, part)) => {
    (not is_index, part.addresses().count(at => is_indexed(image, at)))
  })

  List.filled_by(min(choices.size, max_guesses), guess => {
    Loop { ..choices[guess].1, certainty: :retries(guess) }
  })
}

fn is_indexed(image: Image, address: Address) -> Bool {
  image.instruction_at(address)?.pointer() is some(pointer) and pointer.base != 0
}

// Returns the loop that's made of all that leads to these latches.
fn Regions.part(self, image: Image, whole: Loop, latches: [Address]) -> Loop {
  body = @leading_to(latches, whole)
  Loop { header: whole.header, latches, text: text_of(image, whole.header, body), body }
}

fn Regions.leading_to(self, latches: [Address], whole: Loop) -> List<Stretch> {
  addresses = graph.reachable(latches, address => {
    @backward.successors(address)
      .map(source => u16(source))
      .filter(source => address != whole.header and whole.has(source))
  })

  coalesced(addresses.map(address => Stretch { first: address, last: address }))
}

// Adds to the header's region all that leads from there to the latch. Returns true if that takes in
// every exit that the region had.
fn Regions.close(edit self, header: Address, latch: Address) -> Bool {
  var whole = copy @by_address[header], old_exits = whole.exits
  var added = Set<Size>(), sources: List<Address> = [latch]
  while sources.pop() is some(source) {
    if @ranks[source] < @ranks[header] {
      whole.entrances.push(source)  // It jumps into the middle of the loop.
      continue
    }

    whole.exits -= 1
    rank = @joined.find(@ranks[source])
    if rank == @ranks[header] {
      old_exits -= 1
    } else if added.add(rank) {
      inner = @by_address[@order[rank]]
      whole.body.extend(inner.body)
      whole.exits += inner.exits
      sources.extend(inner.entrances)
    }
  }

  for rank in added { _ = @joined.union(rank, @ranks[header]) }
  @by_address[header] = Region { ..whole, body: coalesced(whole.body) }
  old_exits == 0
}

// The text is what's passed over by the jump that goes furthest back, to the header or before it.
fn text_of(image: Image, header: Address, body: [Stretch]) -> Stretch {
  var passed = List<Stretch>()
  for stretch in reverse body {
    if image.instruction_at(stretch.last)
          is some(:branch(_, _, _, first) | :jump(Pointer { base: 0, offset: first }))
        and body[0].first <= first <= header <= stretch.last {
      passed.push(Stretch { first, last: stretch.last })
    }
  }

  passed.min_by(stretch => stretch.first)
    else Stretch { first: body[0].first, last: body[body.size - 1].last }
}

fn coalesced(stretches: [Stretch]) -> List<Stretch> {
  var merged = List<Stretch>()
  for stretch in stretches.sorted_by(listed => listed.first) {
    if edit merged.last() is some(previous) and previous.last + 1 == stretch.first {
      previous.last = stretch.last
    } else {
      merged.push(stretch)
    }
  }

  merged
}
