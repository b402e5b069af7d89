// Snapshots of RAM. The analysis keeps one for every block of code, so they have to share memory.
//
// A snapshot is a tree with a level for each hex digit of an address. Each distinct branch is
// stored once, so equal parts of two snapshots have the same number, and can be skipped unread.
part proofs/ram

import bitset { BitSet }
import ./knowledge { Known, anything, exactly }
import ./known_bits { KnownBits }
import ./models { ModelSet }
import ./values { Meeting, Value, Values, merged, unknown }

pub type Snapshot = distinct u32

// Branch 0 has 0 for every child, and so stands for zeros at any height.
pub const zeros = Snapshot(0)

// The position of a branch, or at height 0 a Value.
type Tree = u32
type Height = Int where 0 <= it <= full_height
type Level = Height where it > 0  // The height of a branch.

const full_height = 4
const results_cached = 1 << 16

type Branches = Map<[Tree; 16], ()>
type ModelSets = Map<List<u64>, ModelSet>

pub type Snapshots {
  branches: Branches,
  // The branches that are whole snapshots.
  roots: BitSet = BitSet.of([0]),
  // One change meets the same subtrees in block after block, so these results are cached.
  merges: Map<Merge, Merged> = Map(),
  overlays: Map<Overlay, Tree> = Map(),
  model_sets: ModelSets = Map(),
}
  claim has_zeros(@branches)

// The snapshot is a whole tree of these values.
pub spec fn Snapshots.has(self, values: Values, snapshot: Snapshot) -> Bool {
  is_tree(@branches, values, u32(snapshot), full_height)
}

// What's known of one word on one model.
pub spec fn Snapshots.known(
  self,
  values: Values,
  snapshot: Snapshot,
  address: u16,
  model: Int,
) -> Known {
  word(@branches, values, u32(snapshot), full_height, address, model)
}

// Each root is a whole tree of these values, and each cached result is right for them.
pub spec fn Snapshots.fits(self, values: Values) -> Bool {
  (every root: u32 {
    if @roots.has(root) { is_tree(@branches, values, root, full_height) }
  })
    and merges_are_right(@branches, values, @model_sets, @merges)
    and overlays_are_right(@branches, values, @overlays)
}

// Branches and values have only been added, so every earlier snapshot means what it did.
pub spec fn Snapshots.extends(
  self,
  values: Values,
  earlier: Snapshots,
  earlier_values: Values,
) -> Bool {
  has_grown(@branches, values, earlier.branches, earlier_values)
}

// `present` and `arriving` are positions in `model_sets`.
type Merge { held: Tree, incoming: Tree, height: Height, present: u32, arriving: u32 }
type Merged { tree: Tree, widened: ModelSet }
type Overlay { mask: Tree, top: Tree, bottom: Tree, height: Height }

// Every sum of `offset` and a number that `base` allows.
pub data Addresses { base: KnownBits, offset: u16 }

pub spec fn Addresses.has(self, address: u16) -> Bool { @base.allows(address -% @offset) }

pub data Store { value: Value, addresses: Addresses, models: read ModelSet }

// What a store leaves in one word.
pub spec fn stored(addresses: Addresses, address: u16, held: Known, value: Known) -> Known {
  if not addresses.has(address) { return held }
  if addresses.base.low == addresses.base.high { value } else { held.join(value) }
}

pub fn Snapshots.new() -> Snapshots {
  claim every values: Values { result.fits(values) }

  var branches = Branches()
  branches[[0; 16]] = ()

  Snapshots { branches }
}

pub fn Snapshots.made(self, snapshot: Snapshot) -> Bool { @roots.has(u32(snapshot)) }

fn Snapshots.root(edit self, tree: Tree) -> Snapshot {
  @roots.add(tree)
  Snapshot(tree)
}

fn Snapshots.children(self, tree: Tree) -> [Tree; 16] { @branches.key_at(tree) }

fn branch(edit branches: Branches, children: [Tree; 16]) -> Tree {
  claim starts_with(branches, old branches)
  claim result < branches.size and children_of(branches, result) == children

  u32(branches.position_or_insert(children, ()))
}

// The digit of an address that chooses a child of a branch at this height.
fn digit(number: u16, height: Level) -> u16 { (number >> (4 * (height - 1))) & 15 }

pub fn Snapshots.get(self, snapshot: Snapshot, address: u16) -> Value {
  claim u32(result) == leaf(@branches, u32(snapshot), full_height, address)

  var tree = u32(snapshot)
  for height in reverse 1..full_height + 1 {
    invariant leaf(@branches, tree, height - 1, address)
      == leaf(@branches, u32(snapshot), full_height, address)

    tree = @children(tree)[digit(address, height)]
  }

  Value(tree)
}

// Returns each pair of values that the two snapshots have at an address where they differ, and what
// a third has there.
pub fn Snapshots.differences(
  self,
  first: Snapshot,
  second: Snapshot,
  beside: Snapshot = zeros,
) -> List<(Value, Value, Value)> {
  var found = Set.of([(u32(first), u32(second), u32(beside))])
  for _ in 0..full_height {
    var below = Set<(Tree, Tree, Tree)>()
    for (a, b, c) in found {
      (left, right, third) = (@children(a), @children(b), @children(c))
      for index in 0..16 {
        if left[index] != right[index] { below.add((left[index], right[index], third[index])) }
      }
    }

    found = below
  }

  found.map(((a, b, c)) => (Value(a), Value(b), Value(c)))
}

fn set_in(
  edit branches: Branches,
  values: Values,
  tree: Tree,
  height: Height,
  address: u16,
  value: Value,
) -> Tree {
  proved require is_tree(branches, values, tree, height) and values.has(value)
  claim starts_with(branches, old branches) and is_tree(branches, values, result, height)
  claim every other: u16 {
    leaf(branches, result, height, other)
      == if agree(address, other, height) {
        u32(value)
      } else {
        leaf(old branches, tree, height, other)
      }
  }

  if height == 0 { return u32(value) }

  var children = copy branches.key_at(tree)
  index = digit(address, height)
  children[index] = set_in(edit branches, values, children[index], height - 1, address, value)
  prove has_grown(branches, values, old branches, values)
  spec before = branches
  changed = branch(edit branches, children)
  prove has_grown(branches, values, before, values)
  changed
}

// Stores the value on these models. If the address is uncertain, each word that it may be could
// also keep what it holds.
pub fn Snapshots.write(
  edit self,
  edit values: Values,
  snapshot: Snapshot,
  store: Store,
) -> Snapshot {
  proved require @fits(values) and @has(values, snapshot) and values.has(store.value)
  claim @fits(values) and @extends(values, old self, old values) and @has(values, result)
  claim every address: u16 {
    every model in 0..values.model_count {
      held = (old self).known(old values, snapshot, address, model)
      @known(values, result, address, model)
        == if store.models.has(model) {
          stored(store.addresses, address, held, (old values).known(store.value, model))
        } else {
          held
        }
    }
  }

  if store.addresses.base.exact() is some(base) {
    address = base +% store.addresses.offset
    held = @get(snapshot, address)
    changed = values.select(store.models, store.value, held)
    prove every other: u16 { store.addresses.has(other) == (other == address) }
    prove every other: u16 { agree(address, other, full_height) == (other == address) }

    if changed == held { return snapshot }
    tree = set_in(edit @branches, values, u32(snapshot), full_height, address, changed)
    prove has_grown(@branches, values, old @branches, old values)

    return @root(tree)
  }

  var done = Map<Part, Tree>()
  prove every address: u16 {
    is_wanted(store.addresses, [true, true], full_height, address) == store.addresses.has(address)
  } by {
    carries_are_right(store.addresses, address)
  }

  tree = write_in(edit @branches, edit values, whole(snapshot), store, edit done)

  @root(tree)
}

// Does what `write` does at an uncertain address, but only where the base is one of these.
pub fn Snapshots.write_each(
  edit self,
  edit values: Values,
  snapshot: Snapshot,
  store: Store,
  bases: [u16],
) -> Snapshot {
  proved require @fits(values) and @has(values, snapshot) and values.has(store.value)
  claim @fits(values) and @extends(values, old self, old values) and @has(values, result)
  claim every address: u16 {
    every model in 0..values.model_count {
      held = (old self).known(old values, snapshot, address, model)
      is_hit = store.models.has(model) and bases.has(address -% store.addresses.offset)
      @known(values, result, address, model)
        == if is_hit { held.join((old values).known(store.value, model)) } else { held }
    }
  }

  offset = store.addresses.offset
  var changed = snapshot
  for index, base in bases {
    invariant every address: u16 {
      every model in 0..values.model_count {
        held = (old self).known(old values, snapshot, address, model)
        is_hit = store.models.has(model)
          and any done in 0..index { bases[done] == address -% offset }
        @known(values, changed, address, model)
          == if is_hit { held.join((old values).known(store.value, model)) } else { held }
      }
    }

    proof tree_is_kept(@branches, values, old @branches, old values, u32(snapshot), full_height)
    spec earlier = values
    value = values.join(@get(snapshot, base +% offset), store.value)
    proof snapshot_is_kept(self, values, self, earlier, changed)
    prove every model in 0..values.model_count {
      values.known(value, model)
        == (old self).known(old values, snapshot, base +% offset, model)
          .join((old values).known(store.value, model))
    }

    addresses = Addresses { base: known_bits.exactly(base), offset }
    prove every address: u16 { addresses.has(address) == (base == address -% offset) }
    changed = @write(edit values, changed, Store { value, addresses, models: store.models })
  }

  changed
}

// A subtree in which to look for some addresses. The digits above it are fixed, and `carries[c]`
// says whether they're those of a wanted address if the sum of the lower digits carries c.
type Part { tree: Tree, height: Height, carries: [Bool; 2] }

// Addresses wrap, so the whole sum may carry or not.
fn whole(snapshot: Snapshot) -> Part {
  Part { tree: u32(snapshot), height: full_height, carries: [true, true] }
}

fn Part.is_unwanted(self) -> Bool { not (@carries[0] or (@height > 0 and @carries[1])) }

fn Part.below(self, addresses: Addresses, index: u16, child: Tree) -> Part {
  Part {
    tree: child,
    height: @height - 1,
    carries: addresses.carries_into(@carries, @height, index),
  }
}

fn Addresses.carries_into(self, carries: [Bool; 2], height: Level, index: u16) -> [Bool; 2] {
  [@may_have_digit(carries, height, index, 0), @may_have_digit(carries, height, index, 1)]
}

// Returns true if a sum's digit may be `index` when the lower digits carry this much.
fn Addresses.may_have_digit(
  self,
  carries: [Bool; 2],
  height: Level,
  index: u16,
  carry: u16,
) -> Bool {
  added = digit(@offset, height) + carry
  needed = (index -% added) & 15
  digit(@base.low, height) & ~needed == 0
    and needed & ~digit(@base.high, height) == 0
    and if index < added { carries[1] } else { carries[0] }
}

fn write_in(
  edit branches: Branches,
  edit values: Values,
  part: Part,
  store: Store,
  edit done: Map<Part, Tree>,
) -> Tree {
  proved require is_tree(branches, values, part.tree, part.height) and values.has(store.value)
  proved require not part.is_unwanted()
  proved require every earlier, tree in done { is_written(branches, values, store, earlier, tree) }
  claim has_grown(branches, values, old branches, old values)
  claim is_written(branches, values, store, part, result)
  claim every earlier, tree in done { is_written(branches, values, store, earlier, tree) }

  if part.height == 0 {
    either = values.join(Value(part.tree), store.value)
    changed = u32(values.select(store.models, either, Value(part.tree)))
    return changed
  }

  if done.get(part) is some(written) { return written }

  before = copy branches.key_at(part.tree)
  var children = copy before
  for index in u16(0)..16 {
    invariant has_grown(branches, values, old branches, old values)
    invariant every i in u16(0)..index {
      is_written(branches, values, store, part.below(store.addresses, i, before[i]), children[i])
    }

    below = part.below(store.addresses, index, before[index])
    prove is_tree(old branches, old values, below.tree, below.height)
    if below.is_unwanted() { continue }

    children[index] = write_in(edit branches, edit values, below, store, edit done)
  }

  spec earlier = branches
  written = branch(edit branches, children)
  prove has_grown(branches, values, earlier, values)
  proof branch_is_written(branches, values, store, part, written)
  done[part] = written
  written
}

// Joins the words at the sum of `offset` and each base, from the first base on.
pub fn Snapshots.read_each(
  self,
  edit values: Values,
  snapshot: Snapshot,
  bases: [u16],
  offset: u16,
) -> Value {
  proved require @has(values, snapshot)
  claim values.extends(old values) and values.has(result)
  claim every model in 0..values.model_count {
    values.known(result, model)
      == join_first(bases.map(at => @known(old values, snapshot, at +% offset, model)), bases.size)
  }

  var covering = unknown
  proof tree_is_kept(@branches, values, @branches, values, u32(snapshot), full_height)
  for index, base in bases {
    invariant values.extends(old values) and values.has(covering)
    invariant every model in 0..values.model_count {
      values.known(covering, model)
        == join_first(bases.map(at => @known(old values, snapshot, at +% offset, model)), index)
    }

    word = @get(snapshot, base +% offset)
    prove (old values).has(word)
    covering = if index == 0 { word } else { values.join(covering, word) }
  }

  covering
}

pub spec fn join_first(words: [Known], count: Int) -> Known {
  require 0 <= count <= words.size
  claim every at in 0..count {
    every number: u16 {
      if words[at].allows(number) { result.allows(number) }
    }
  }

  if count == 0 { return anything }
  if count == 1 { words[0] } else { join_first(words, count - 1).join(words[count - 1]) }
}

// Returns a value with the most bits known that covers what's at each of the addresses.
pub fn Snapshots.read(
  self,
  edit values: Values,
  snapshot: Snapshot,
  addresses: Addresses,
) -> Value {
  proved require @has(values, snapshot)
  claim values.extends(old values) and values.has(result)
  claim every bound: KnownBits {
    every model in 0..values.model_count {
      bound.includes(values.known(result, model).bits) == every address: u16 {
        if addresses.has(address) {
          bound.includes(@known(old values, snapshot, address, model).bits)
        }
      }
    }
  }

  first = addresses.base.low +% addresses.offset
  var covering = @get(snapshot, first)
  prove has_grown(@branches, values, @branches, values)
  prove addresses.has(first)
  prove every model in 0..values.model_count {
    values.known(covering, model).bits == @known(values, snapshot, first, model).bits
  }

  var done = Set<Part>()
  prove every address: u16 {
    is_wanted(addresses, [true, true], full_height, address) == addresses.has(address)
  } by {
    carries_are_right(addresses, address)
  }

  read_in(
    @branches,
    edit values,
    proof_only(values),
    whole(snapshot),
    addresses,
    edit covering,
    edit done,
  )
  covering
}

fn read_in(
  branches: Branches,
  edit values: Values,
  start: ProofOnly<Values>,
  part: Part,
  addresses: Addresses,
  edit covering: Value,
  edit done: Set<Part>,
) {
  proved require is_tree(branches, start, part.tree, part.height)
    and values.extends(start)
    and values.has(covering)
  proved require every earlier in done {
    every bound: KnownBits {
      every model in 0..values.model_count {
        if bound.includes(values.known(covering, model).bits) {
          is_within(branches, start, addresses, earlier, model, bound)
        }
      }
    }
  }

  claim values.extends(old values) and values.has(covering)
  claim every bound: KnownBits {
    every model in 0..values.model_count {
      bound.includes(values.known(covering, model).bits)
        == (bound.includes((old values).known(old covering, model).bits)
          and is_within(branches, start, addresses, part, model, bound))
    }
  }

  claim every earlier in done {
    every bound: KnownBits {
      every model in 0..values.model_count {
        if bound.includes(values.known(covering, model).bits) {
          is_within(branches, start, addresses, earlier, model, bound)
        }
      }
    }
  }

  if part.is_unwanted() or done.has(part) { return }

  if part.height == 0 {
    covering = values.derive(:join_bits, covering, Value(part.tree))
    prove every bound: KnownBits {
      every model in 0..values.model_count {
        bound.includes(values.known(covering, model).bits)
          == (bound.includes((old values).known(old covering, model).bits)
            and bound.includes(start.known(Value(part.tree), model).bits))
      }
    } by {
      known_bits.join_is_least(
        bound,
        (old values).known(old covering, model).bits,
        start.known(Value(part.tree), model).bits,
      )
    }
  } else {
    children = branches.key_at(part.tree)
    for index in u16(0)..16 {
      invariant values.extends(old values) and values.has(covering)
      invariant every earlier in done {
        every bound: KnownBits {
          every model in 0..values.model_count {
            if bound.includes(values.known(covering, model).bits) {
              is_within(branches, start, addresses, earlier, model, bound)
            }
          }
        }
      }

      invariant every bound: KnownBits {
        every model in 0..values.model_count {
          bound.includes(values.known(covering, model).bits)
            == (bound.includes((old values).known(old covering, model).bits)
              and every i in u16(0)..index {
                is_within(
                  branches,
                  start,
                  addresses,
                  part.below(addresses, i, children[i]),
                  model,
                  bound,
                )
              })
        }
      }

      below = part.below(addresses, index, children[index])
      read_in(branches, edit values, start, below, addresses, edit covering, edit done)
    }

    prove every bound: KnownBits {
      every model in 0..values.model_count {
        is_within(branches, start, addresses, part, model, bound) == every i in u16(0)..16 {
          is_within(branches, start, addresses, part.below(addresses, i, children[i]), model, bound)
        }
      }
    } by {
      within_by_children(branches, start, addresses, part, model, bound)
    }
  }

  done.add(part)
}

// Does what `Values.merge` does, at every address.
pub fn Snapshots.merge(
  edit self,
  edit values: Values,
  meeting: Meeting,
  held: Snapshot,
  incoming: Snapshot,
  edit widened: ModelSet,
) -> Snapshot {
  proved require @fits(values) and @has(values, held) and @has(values, incoming)
  claim @fits(values) and @extends(values, old self, old values) and @has(values, result)
  claim every address: u16 {
    every model in 0..values.model_count {
      @known(values, result, address, model) == merged(
        meeting.present.has(model),
        meeting.arriving.has(model),
        (old self).known(old values, held, address, model),
        (old self).known(old values, incoming, address, model),
      )
    }
  }

  claim every model in 0..values.model_count {
    changes = any address: u16 {
      @known(values, result, address, model) != (old self).known(old values, held, address, model)
    }

    widened.has(model) == ((old widened).has(model) or (meeting.present.has(model) and changes))
  }

  if held == incoming { return held }
  if @merges.size > results_cached { @merges.clear() }

  tops = Merge {
    held: u32(held),
    incoming: u32(incoming),
    height: full_height,
    present: position_of(edit @model_sets, meeting.present),
    arriving: position_of(edit @model_sets, meeting.arriving),
  }

  proof merges_outlast_new_sets(@branches, values, @model_sets, old @model_sets, @merges)
  tree = merge_in(edit @branches, edit values, @model_sets, edit @merges, tops, edit widened)
  @root(tree)
}

fn position_of(edit sets: ModelSets, models: ModelSet) -> u32 {
  claim starts_with_sets(sets, old sets) and result < sets.size
  claim every model: Int { sets.value_at(result).has(model) == models.has(model) }

  position = sets.position(models.key()) else sets.position_or_insert(models.key(), models)

  // Proofs can't see that only equal sets share a key.
  found = sets.value_at(position)
  if not (found.has_all(models) and models.has_all(found)) { panic("two sets have the same key") }
  u32(position)
}

fn merge_in(
  edit branches: Branches,
  edit values: Values,
  sets: ModelSets,
  edit merges: Map<Merge, Merged>,
  merge: Merge,
  edit widened: ModelSet,
) -> Tree {
  proved require merges_are_right(branches, values, sets, merges)
    and can_merge(branches, values, sets, merge)
  claim merges_are_right(branches, values, sets, merges)
    and has_grown(branches, values, old branches, old values)
  claim is_merged(branches, values, sets, merge, result)
  claim every model in 0..values.model_count {
    widened.has(model)
      == ((old widened).has(model) or widens(old branches, old values, sets, merge, model))
  }

  if merges.get(merge) is some(known) {
    widened.add_all(known.widened)
    return known.tree
  }

  var widened_here = ModelSet.new()
  tree = if merge.height == 0 {
    meeting = Meeting {
      present: sets.value_at(merge.present),
      arriving: sets.value_at(merge.arriving),
    }

    value = u32(values.merge(meeting, Value(merge.held), Value(merge.incoming), edit widened_here))
    prove is_merged(branches, values, sets, merge, value)
    prove every model in 0..values.model_count {
      widened_here.has(model) == widens(old branches, old values, sets, merge, model)
    }

    value
  } else {
    offered = copy branches.key_at(merge.incoming)
    var children = copy branches.key_at(merge.held)
    for index in u16(0)..16 {
      invariant merges_are_right(branches, values, sets, merges)
        and has_grown(branches, values, old branches, old values)
      invariant every i in u16(0)..index {
        is_merged(branches, values, sets, merge.below(old branches, i), children[i])
      }

      invariant every model in 0..values.model_count {
        widened_here.has(model) == any i in u16(0)..index {
          widens(old branches, old values, sets, merge.below(old branches, i), model)
        }
      }

      spec part = merge.below(old branches, index)
      prove every model in 0..values.model_count {
        widens(branches, values, sets, part, model)
          == widens(old branches, old values, sets, part, model)
      } by {
        widening_is_kept(branches, values, old branches, old values, sets, part, model)
      }

      if children[index] == offered[index] {
        proof equal_trees_merge(branches, values, sets, part)
        continue
      }

      below = Merge {
        ..merge,
        held: children[index],
        incoming: offered[index],
        height: merge.height - 1,
      }

      children[index] =
        merge_in(edit branches, edit values, sets, edit merges, below, edit widened_here)
    }

    spec earlier = branches
    joined = branch(edit branches, children)
    prove has_grown(branches, values, earlier, values)
    proof branch_is_merged(branches, values, sets, merge, joined)
    prove every model in 0..values.model_count {
      widened_here.has(model) == widens(old branches, old values, sets, merge, model)
    } by {
      widening_by_children(old branches, old values, sets, merge, model)
    }

    joined
  }

  prove every model in 0..values.model_count {
    widened_here.has(model) == widens(branches, values, sets, merge, model)
  } by {
    widening_is_kept(branches, values, old branches, old values, sets, merge, model)
  }

  widened.add_all(widened_here)
  merges[merge] = Merged { tree, widened: widened_here }
  tree
}

// What an overlay leaves in one word.
pub spec fn overlaid(mask: Known, top: Known, bottom: Known) -> Known {
  if mask.bits.high != 0 { top } else { bottom }
}

// Returns `top` wherever `mask` isn't zero, and `bottom` elsewhere.
pub fn Snapshots.overlay(
  edit self,
  edit values: Values,
  mask: Snapshot,
  top: Snapshot,
  bottom: Snapshot,
) -> Snapshot {
  proved require @fits(values) and @has(values, mask) and @has(values, top) and @has(values, bottom)
  claim @fits(values) and @extends(values, old self, old values) and @has(values, result)
  claim every address: u16 {
    every model in 0..values.model_count {
      @known(values, result, address, model) == overlaid(
        (old self).known(old values, mask, address, model),
        (old self).known(old values, top, address, model),
        (old self).known(old values, bottom, address, model),
      )
    }
  }

  if @overlays.size > results_cached { @overlays.clear() }

  tops = Overlay { mask: u32(mask), top: u32(top), bottom: u32(bottom), height: full_height }
  tree = overlay_in(edit @branches, edit values, edit @overlays, tops)
  @root(tree)
}

fn overlay_in(
  edit branches: Branches,
  edit values: Values,
  edit overlays: Map<Overlay, Tree>,
  overlay: Overlay,
) -> Tree {
  proved require has_zeros(branches)
    and overlays_are_right(branches, values, overlays)
    and can_overlay(branches, values, overlay)
  claim overlays_are_right(branches, values, overlays)
    and has_grown(branches, values, old branches, old values)
  claim is_overlaid(branches, values, overlay, result)

  Overlay { mask, top, bottom, height } = overlay
  if mask == 0 or top == bottom {
    proof zero_tree(branches, values, height)
    return bottom
  }

  if overlays.get(overlay) is some(known) { return known }

  tree = if height == 0 {
    value = u32(values.select(values.maybe_nonzero(Value(mask)), Value(top), Value(bottom)))
    prove has_grown(branches, values, old branches, old values)
    prove is_overlaid(branches, values, overlay, value)
    value
  } else {
    masks = copy branches.key_at(mask)
    tops = copy branches.key_at(top)
    var children = copy branches.key_at(bottom)
    for index in u16(0)..16 {
      invariant overlays_are_right(branches, values, overlays)
        and has_grown(branches, values, old branches, old values)

      below = Overlay {
        mask: masks[index],
        top: tops[index],
        bottom: children[index],
        height: height - 1,
      }

      children[index] = overlay_in(edit branches, edit values, edit overlays, below)
    }

    spec earlier = branches
    joined = branch(edit branches, children)
    prove has_grown(branches, values, earlier, values)
    proof branch_is_overlaid(branches, values, overlay, joined)
    joined
  }

  overlays[overlay] = tree
  tree
}

// Adding to the values or the snapshots changes no earlier snapshot.
pub proof fn snapshot_is_kept(
  snapshots: Snapshots,
  values: Values,
  earlier: Snapshots,
  earlier_values: Values,
  snapshot: Snapshot,
) {
  require snapshots.extends(values, earlier, earlier_values), earlier.has(earlier_values, snapshot)

  about snapshots.extends(values, earlier, earlier_values), earlier.has(earlier_values, snapshot)
  claim snapshots.has(values, snapshot)
  claim every address: u16, model: Int {
    snapshots.known(values, snapshot, address, model)
      == earlier.known(earlier_values, snapshot, address, model)
  }
}

pub proof fn new_values_fit(snapshots: Snapshots, values: Values, earlier: Values) {
  require snapshots.fits(earlier), values.extends(earlier)

  about snapshots.fits(earlier), values.extends(earlier)
  claim snapshots.fits(values) and snapshots.extends(values, snapshots, earlier)

  prove has_grown(snapshots.branches, values, snapshots.branches, earlier)
}

pub proof fn zeros_are_zero(snapshots: Snapshots, values: Values) {
  claim snapshots.has(values, zeros)
  claim every address: u16, model: Int {
    snapshots.known(values, zeros, address, model) == exactly(0)
  }

  zero_tree(snapshots.branches, values, full_height)
}
