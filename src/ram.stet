// Snapshots of RAM. The analysis keeps one for every block of code, so they have to share memory.
//
// A snapshot is a tree with a level for each hex digit of an address. Each distinct branch is
// stored once, so equal parts of two snapshots have the same number, and can be skipped unread.
import ./known_bits { KnownBits }
import ./models { ModelSet }
import ./values { Meeting, Value, Values }

pub type Snapshot = distinct u32

// Branch 0 has 0 for every child, and so stands for zeros at any height.
pub const zeros = Snapshot(0)

// The position of a branch, or at height 0 a Value.
type Tree = u32
type Height = Int where 0 <= it <= full_height

const full_height = 4
const results_cached = 1 << 16

pub type Snapshots {
  branches: Map<[Tree; 16], ()>,
  // One change meets the same subtrees in block after block, so these results are cached.
  merges: Map<Merge, Merged> = Map(),
  overlays: Map<Overlay, Tree> = Map(),
  model_sets: Map<List<u64>, ()> = Map(),
}

// `present` and `arriving` are positions in `model_sets`.
type Merge { held: Tree, incoming: Tree, height: Height, present: u32, arriving: u32 }
type Merged { tree: Tree, widened: ModelSet }
type Overlay { mask: Tree, top: Tree, bottom: Tree, height: Height }

// Every sum of `offset` and a number that `base` allows.
pub data Addresses { base: KnownBits, offset: u16 }

pub data Store { value: Value, addresses: Addresses, models: read ModelSet }

pub fn Snapshots.new() -> Snapshots { Snapshots { branches: Map.of_pairs([([0; 16], ())]) } }

fn Snapshots.children(self, tree: Tree) -> [Tree; 16] { @branches.key_at(tree) }

fn Snapshots.branch(edit self, children: [Tree; 16]) -> Tree {
  u32(@branches.position_or_insert(children, ()))
}

// The digit of an address that chooses a child of a branch at this height.
fn digit(number: u16, height: Height) -> u16 { (number >> (4 * (height - 1))) & 15 }

pub fn Snapshots.get(self, snapshot: Snapshot, address: u16) -> Value {
  var tree = u32(snapshot)
  for height in reverse 1..full_height + 1 { tree = @children(tree)[digit(address, height)] }
  Value(tree)
}

pub fn Snapshots.set(edit self, snapshot: Snapshot, address: u16, value: Value) -> Snapshot {
  Snapshot(@set_in(u32(snapshot), full_height, address, value))
}

fn Snapshots.set_in(edit self, tree: Tree, height: Height, address: u16, value: Value) -> Tree {
  if height == 0 { return u32(value) }

  var children = @children(tree)
  edit child = children[digit(address, height)]
  child = @set_in(child, height - 1, address, value)
  @branch(children)
}

// Stores the value on these models. If the address is uncertain, each word that it may be could
// also keep what it holds.
pub fn Snapshots.write(
  edit self,
  edit values: Values,
  snapshot: Snapshot,
  store: Store,
) -> Snapshot {
  if store.addresses.base.exact() is some(base) {
    address = base +% store.addresses.offset
    held = @get(snapshot, address)
    changed = values.select(store.models, store.value, held)
    return if changed == held { snapshot } else { @set(snapshot, address, changed) }
  }

  var done = Map<Part, Tree>()
  Snapshot(@write_in(edit values, whole(snapshot), store, edit done))
}

// A subtree in which to look for some addresses. The digits above it are fixed, and `carries[c]`
// says whether they're those of a wanted address if the sum of the lower digits carries c.
type Part { tree: Tree, height: Height, carries: [Bool; 2] }

// Addresses wrap, so the whole sum may carry or not.
fn whole(snapshot: Snapshot) -> Part {
  Part { tree: u32(snapshot), height: full_height, carries: [true, true] }
}

fn Part.is_unwanted(self) -> Bool { not (@carries[0] or (@height > 0 and @carries[1])) }

fn Part.below(self, addresses: Addresses, index: Int, child: Tree) -> Part {
  base = KnownBits {
    low: digit(addresses.base.low, @height),
    high: digit(addresses.base.high, @height),
  }

  var carries = [false, false]
  for carry in 0..2 {
    needed = index - digit(addresses.offset, @height) - carry
    carries[carry] = base.allows(u16(needed.floor_mod(16))) and @carries[Int(needed < 0)]
  }

  Part { tree: child, height: @height - 1, carries }
}

fn Snapshots.write_in(
  edit self,
  edit values: Values,
  part: Part,
  store: Store,
  edit done: Map<Part, Tree>,
) -> Tree {
  if part.is_unwanted() { return part.tree }
  if done.get(part) is some(written) { return written }

  written = if part.height == 0 {
    either = values.join(Value(part.tree), store.value)
    u32(values.select(store.models, either, Value(part.tree)))
  } else {
    var children = @children(part.tree)
    for index in 0..16 {
      below = part.below(store.addresses, index, children[index])
      children[index] = @write_in(edit values, below, store, edit done)
    }

    @branch(children)
  }

  done[part] = written
  written
}

// Returns a value that covers what's at each of the addresses.
pub fn Snapshots.read(
  self,
  edit values: Values,
  snapshot: Snapshot,
  addresses: Addresses,
) -> Value {
  var covering = @get(snapshot, addresses.base.low +% addresses.offset)
  if addresses.base.exact() is none {
    var done = Set<Part>()
    @read_in(edit values, whole(snapshot), addresses, edit covering, edit done)
  }

  covering
}

fn Snapshots.read_in(
  self,
  edit values: Values,
  part: Part,
  addresses: Addresses,
  edit covering: Value,
  edit done: Set<Part>,
) {
  if part.is_unwanted() or done.has(part) { return }

  if part.height == 0 {
    covering = values.join(covering, Value(part.tree))
  } else {
    for index, child in @children(part.tree) {
      @read_in(
        edit values,
        part.below(addresses, index, child),
        addresses,
        edit covering,
        edit done,
      )
    }
  }

  done.add(part)
}

// Does what `Values.merge` does, at every address.
pub fn Snapshots.merge(
  edit self,
  edit values: Values,
  meeting: Meeting,
  held: Snapshot,
  incoming: Snapshot,
  edit widened: ModelSet,
) -> Snapshot {
  if held == incoming { return held }
  if @merges.size > results_cached { @merges.clear() }

  roots = Merge {
    held: u32(held),
    incoming: u32(incoming),
    height: full_height,
    present: u32(@model_sets.position_or_insert(meeting.present.key(), ())),
    arriving: u32(@model_sets.position_or_insert(meeting.arriving.key(), ())),
  }

  Snapshot(@merge_in(edit values, meeting, roots, edit widened))
}

fn Snapshots.merge_in(
  edit self,
  edit values: Values,
  meeting: Meeting,
  merge: Merge,
  edit widened: ModelSet,
) -> Tree {
  if @merges.get(merge) is some(known) {
    widened.add_all(known.widened)
    return known.tree
  }

  var widened_here = ModelSet.new()
  tree = if merge.height == 0 {
    u32(values.merge(meeting, Value(merge.held), Value(merge.incoming), edit widened_here))
  } else {
    var children = @children(merge.held)
    for index, incoming in @children(merge.incoming) {
      if children[index] == incoming { continue }
      below = Merge { ..merge, held: children[index], incoming, height: merge.height - 1 }
      children[index] = @merge_in(edit values, meeting, below, edit widened_here)
    }

    @branch(children)
  }

  widened.add_all(widened_here)
  @merges[merge] = Merged { tree, widened: widened_here }
  tree
}

// Returns `top` wherever `mask` isn't zero, and `bottom` elsewhere.
pub fn Snapshots.overlay(
  edit self,
  edit values: Values,
  mask: Snapshot,
  top: Snapshot,
  bottom: Snapshot,
) -> Snapshot {
  if @overlays.size > results_cached { @overlays.clear() }

  roots = Overlay { mask: u32(mask), top: u32(top), bottom: u32(bottom), height: full_height }
  Snapshot(@overlay_in(edit values, roots))
}

fn Snapshots.overlay_in(edit self, edit values: Values, overlay: Overlay) -> Tree {
  Overlay { mask, top, bottom, height } = overlay
  if mask == 0 or top == bottom { return bottom }
  if @overlays.get(overlay) is some(known) { return known }

  tree = if height == 0 {
    u32(values.select(values.maybe_nonzero(Value(mask)), Value(top), Value(bottom)))
  } else {
    (masks, tops) = (@children(mask), @children(top))
    var children = @children(bottom)
    for index, edit child in children {
      below = Overlay { mask: masks[index], top: tops[index], bottom: child, height: height - 1 }
      child = @overlay_in(edit values, below)
    }

    @branch(children)
  }

  @overlays[overlay] = tree
  tree
}
