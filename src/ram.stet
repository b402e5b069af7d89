// Snapshots of RAM. The analysis keeps one for every block of code, so they have to share memory.
//
// A snapshot is a tree with a level for each hex digit of an address. Each distinct branch is
// stored once, so equal parts of two snapshots have the same number, and can be skipped unread.
part proofs/ram

import bitset { BitSet }
import ./knowledge { Known, anything, exactly }
import ./known_bits { KnownBits }
import ./values { Meeting, Value, Values, merged, unknown }
import ./variants { VariantSet }

pub type Snapshot = distinct u32

// Branch 0 has 0 for every child, and so stands for zeros at any height.
pub const zeros = Snapshot(0)

// The position of a branch, or at height 0 a Value.
type Tree = u32
type Height = Int where 0 <= it <= full_height
type Level = Height where it > 0  // The height of a branch.

const full_height = 4
const results_cached = 1 << 16

type Branches = Map<[Tree; 16], ()>
type VariantSets = Map<List<u64>, VariantSet>

pub type Snapshots {
  branches: Branches,
  // The branches that are whole snapshots.
  roots: BitSet = BitSet.of([0]),
  // One change meets the same subtrees in block after block, so these results are cached.
  merges: Map<Merge, Merged> = Map(),
  overlays: Map<Overlay, Tree> = Map(),
  variant_sets: VariantSets = Map(),
}
  claim has_zeros(@branches)

// The snapshot is a whole tree of these values.
pub spec fn Snapshots.has(self, values: Values, snapshot: Snapshot) -> Bool {
  is_tree(@branches, values, u32(snapshot), full_height)
}

// What's known of one word on one variant.
pub spec fn Snapshots.known(
  self,
  values: Values,
  snapshot: Snapshot,
  address: u16,
  variant: Int,
) -> Known {
  word(@branches, values, u32(snapshot), full_height, address, variant)
}

// Each root is a whole tree of these values, and each cached result is right for them.
pub spec fn Snapshots.fits(self, values: Values) -> Bool {
  (every root: u32 {
    if @roots.has(root) { is_tree(@branches, values, root, full_height) }
  })
    and merges_are_right(@branches, values, @variant_sets, @merges)
    and overlays_are_right(@branches, values, @overlays)
}

// Branches and values have only been added, so every earlier snapshot means what it did.
pub spec fn Snapshots.extends(
  self,
  values: Values,
  earlier: Snapshots,
  earlier_values: Values,
) -> Bool {
  has_grown(@branches, values, earlier.branches, earlier_values)
}

// `present` and `arriving` are positions in `variant_sets`.
type Merge { held: Tree, incoming: Tree, height: Height, present: u32, arriving: u32 }
type Merged { tree: Tree, widened: VariantSet }
type Overlay { mask: Tree, top: Tree, bottom: Tree, height: Height }

// Every sum of `offset` and a number that `base` allows.
pub data Addresses { base: KnownBits, offset: u16 }

pub spec fn Addresses.has(self, address: u16) -> Bool { @base.allows(address -% @offset) }

pub data Store { value: Value, addresses: Addresses, variants: read VariantSet }

// What a store leaves in one word.
pub spec fn stored(addresses: Addresses, address: u16, held: Known, value: Known) -> Known {
  if not addresses.has(address) { return held }
  if addresses.base.low == addresses.base.high { value } else { held.join(value) }
}

pub fn Snapshots.new() -> Snapshots {
  claim every values: Values { result.fits(values) }

  var branches = Branches()
  branches[[0; 16]] = ()

  Snapshots { branches }
}

pub fn Snapshots.made(self, snapshot: Snapshot) -> Bool { @roots.has(u32(snapshot)) }

fn Snapshots.root(edit self, tree: Tree) -> Snapshot {
  @roots.add(tree)
  Snapshot(tree)
}

fn Snapshots.children(self, tree: Tree) -> [Tree; 16] { @branches.key_at(tree) }

fn branch(edit branches: Branches, children: [Tree; 16]) -> Tree {
  claim starts_with(branches, old branches)
  claim result < branches.size and children_of(branches, result) == children

  u32(branches.position_or_insert(children, ()))
}

// The digit of an address that chooses a child of a branch at this height.
fn digit(number: u16, height: Level) -> u16 { (number >> (4 * (height - 1))) & 15 }

pub fn Snapshots.get(self, snapshot: Snapshot, address: u16) -> Value {
  claim u32(result) == leaf(@branches, u32(snapshot), full_height, address)

  var tree = u32(snapshot)
  for height in reverse 1..full_height + 1 {
    invariant leaf(@branches, tree, height - 1, address)
      == leaf(@branches, u32(snapshot), full_height, address)

    tree = @children(tree)[digit(address, height)]
  }

  Value(tree)
}

// Returns each pair of values that the two snapshots have at an address where they differ, and what
// a third has there.
pub fn Snapshots.differences(
  self,
  first: Snapshot,
  second: Snapshot,
  beside: Snapshot = zeros,
) -> List<(Value, Value, Value)> {
  var found = Set.of([(u32(first), u32(second), u32(beside))])
  for _ in 0..full_height {
    var below = Set<(Tree, Tree, Tree)>()
    for (a, b, c) in found {
      (left, right, third) = (@children(a), @children(b), @children(c))
      for index in 0..16 {
        if left[index] != right[index] { below.add((left[index], right[index], third[index])) }
      }
    }

    found = below
  }

  found.map(((a, b, c)) => (Value(a), Value(b), Value(c)))
}

fn set_in(
  edit branches: Branches,
  values: Values,
  tree: Tree,
  height: Height,
  address: u16,
  value: Value,
) -> Tree {
  proved require is_tree(branches, values, tree, height) and values.has(value)
  claim starts_with(branches, old branches) and is_tree(branches, values, result, height)
  claim every other: u16 {
    leaf(branches, result, height, other)
      == if agree(address, other, height) {
        u32(value)
      } else {
        leaf(old branches, tree, height, other)
      }
  }

  if height == 0 { return u32(value) }

  var children = copy branches.key_at(tree)
  index = digit(address, height)
  children[index] = set_in(edit branches, values, children[index], height - 1, address, value)
  prove has_grown(branches, values, old branches, values)
  spec before = branches
  changed = branch(edit branches, children)
  prove has_grown(branches, values, before, values)
  changed
}

// Stores the value on these variants. If the address is uncertain, each word that it may be could
// also keep what it holds.
pub fn Snapshots.write(
  edit self,
  edit values: Values,
  snapshot: Snapshot,
  store: Store,
) -> Snapshot {
  proved require @fits(values) and @has(values, snapshot) and values.has(store.value)
  claim @fits(values) and @extends(values, old self, old values) and @has(values, result)
  claim every address: u16 {
    every variant in 0..values.variant_count {
      held = (old self).known(old values, snapshot, address, variant)
      @known(values, result, address, variant)
        == if store.variants.has(variant) {
          stored(store.addresses, address, held, (old values).known(store.value, variant))
        } else {
          held
        }
    }
  }

  if store.addresses.base.exact() is some(base) {
    address = base +% store.addresses.offset
    held = @get(snapshot, address)
    changed = values.select(store.variants, store.value, held)
    prove every other: u16 { store.addresses.has(other) == (other == address) }
    prove every other: u16 { agree(address, other, full_height) == (other == address) }

    if changed == held { return snapshot }
    tree = set_in(edit @branches, values, u32(snapshot), full_height, address, changed)
    prove has_grown(@branches, values, old @branches, old values)

    return @root(tree)
  }

  var done = Map<Part, Tree>()
  prove every address: u16 {
    is_wanted(store.addresses, [true, true], full_height, address) == store.addresses.has(address)
  } by {
    carries_are_right(store.addresses, address)
  }

  tree = write_in(edit @branches, edit values, whole(snapshot), store, edit done)

  @root(tree)
}

// Does what `write` does at an uncertain address, but only where the base is one of these.
pub fn Snapshots.write_each(
  edit self,
  edit values: Values,
  snapshot: Snapshot,
  store: Store,
  bases: [u16],
) -> Snapshot {
  proved require @fits(values) and @has(values, snapshot) and values.has(store.value)
  claim @fits(values) and @extends(values, old self, old values) and @has(values, result)
  claim every address: u16 {
    every variant in 0..values.variant_count {
      held = (old self).known(old values, snapshot, address, variant)
      is_hit = store.variants.has(variant) and bases.has(address -% store.addresses.offset)
      @known(values, result, address, variant)
        == if is_hit { held.join((old values).known(store.value, variant)) } else { held }
    }
  }

  offset = store.addresses.offset
  var changed = snapshot
  for index, base in bases {
    invariant every address: u16 {
      every variant in 0..values.variant_count {
        held = (old self).known(old values, snapshot, address, variant)
        is_hit = store.variants.has(variant)
          and any done in 0..index { bases[done] == address -% offset }
        @known(values, changed, address, variant)
          == if is_hit { held.join((old values).known(store.value, variant)) } else { held }
      }
    }

    proof tree_is_kept(@branches, values, old @branches, old values, u32(snapshot), full_height)
    spec earlier = values
    value = values.join(@get(snapshot, base +% offset), store.value)
    proof snapshot_is_kept(self, values, self, earlier, changed)
    prove every variant in 0..values.variant_count {
      values.known(value, variant)
        == (old self).known(old values, snapshot, base +% offset, variant)
          .join((old values).known(store.value, variant))
    }

    addresses = Addresses { base: known_bits.exactly(base), offset }
    prove every address: u16 { addresses.has(address) == (base == address -% offset) }
    changed = @write(edit values, changed, Store { value, addresses, variants: store.variants })
  }

  changed
}

// A subtree in which to look for some addresses. The digits above it are fixed, and `carries[c]`
// says whether they're those of a wanted address if the sum of the lower digits carries c.
type Part { tree: Tree, height: Height, carries: [Bool; 2] }

// Addresses wrap, so the whole sum may carry or not.
fn whole(snapshot: Snapshot) -> Part {
  Part { tree: u32(snapshot), height: full_height, carries: [true, true] }
}

fn Part.is_unwanted(self) -> Bool { not (@carries[0] or (@height > 0 and @carries[1])) }

fn Part.below(self, addresses: Addresses, index: u16, child: Tree) -> Part {
  Part {
    tree: child,
    height: @height - 1,
    carries: addresses.carries_into(@carries, @height, index),
  }
}

fn Addresses.carries_into(self, carries: [Bool; 2], height: Level, index: u16) -> [Bool; 2] {
  [@may_have_digit(carries, height, index, 0), @may_have_digit(carries, height, index, 1)]
}

// Returns true if a sum's digit may be `index` when the lower digits carry this much.
fn Addresses.may_have_digit(
  self,
  carries: [Bool; 2],
  height: Level,
  index: u16,
  carry: u16,
) -> Bool {
  added = digit(@offset, height) + carry
  needed = (index -% added) & 15
  digit(@base.low, height) & ~needed == 0
    and needed & ~digit(@base.high, height) == 0
    and if index < added { carries[1] } else { carries[0] }
}

fn write_in(
  edit branches: Branches,
  edit values: Values,
  part: Part,
  store: Store,
  edit done: Map<Part, Tree>,
) -> Tree {
  proved require is_tree(branches, values, part.tree, part.height) and values.has(store.value)
  proved require not part.is_unwanted()
  proved require every earlier, tree in done { is_written(branches, values, store, earlier, tree) }
  claim has_grown(branches, values, old branches, old values)
  claim is_written(branches, values, store, part, result)
  claim every earlier, tree in done { is_written(branches, values, store, earlier, tree) }

  if part.height == 0 {
    either = values.join(Value(part.tree), store.value)
    changed = u32(values.select(store.variants, either, Value(part.tree)))
    return changed
  }

  if done.get(part) is some(written) { return written }

  before = copy branches.key_at(part.tree)
  var children = copy before
  for index in u16(0)..16 {
    invariant has_grown(branches, values, old branches, old values)
    invariant every i in u16(0)..index {
      is_written(branches, values, store, part.below(store.addresses, i, before[i]), children[i])
    }

    below = part.below(store.addresses, index, before[index])
    prove is_tree(old branches, old values, below.tree, below.height)
    if below.is_unwanted() { continue }

    children[index] = write_in(edit branches, edit values, below, store, edit done)
  }

  spec earlier = branches
  written = branch(edit branches, children)
  prove has_grown(branches, values, earlier, values)
  proof branch_is_written(branches, values, store, part, written)
  done[part] = written
  written
}

// Joins the words at the sum of `offset` and each base, from the first base on.
pub fn Snapshots.read_each(
  self,
  edit values: Values,
  snapshot: Snapshot,
  bases: [u16],
  offset: u16,
) -> Value {
  proved require @has(values, snapshot)
  claim values.extends(old values) and values.has(result)
  claim every variant in 0..values.variant_count {
    values.known(result, variant) == join_first(
      bases.map(at => @known(old values, snapshot, at +% offset, variant)),
      bases.size,
    )
  }

  var covering = unknown
  proof tree_is_kept(@branches, values, @branches, values, u32(snapshot), full_height)
  for index, base in bases {
    invariant values.extends(old values) and values.has(covering)
    invariant every variant in 0..values.variant_count {
      values.known(covering, variant)
        == join_first(bases.map(at => @known(old values, snapshot, at +% offset, variant)), index)
    }

    word = @get(snapshot, base +% offset)
    prove (old values).has(word)
    covering = if index == 0 { word } else { values.join(covering, word) }
  }

  covering
}

pub spec fn join_first(words: [Known], count: Int) -> Known {
  require 0 <= count <= words.size
  claim every at in 0..count {
    every number: u16 {
      if words[at].allows(number) { result.allows(number) }
    }
  }

  if count == 0 { return anything }
  if count == 1 { words[0] } else { join_first(words, count - 1).join(words[count - 1]) }
}

// Returns a value with the most bits known that covers what's at each of the addresses.
pub fn Snapshots.read(
  self,
  edit values: Values,
  snapshot: Snapshot,
  addresses: Addresses,
) -> Value {
  proved require @has(values, snapshot)
  claim values.extends(old values) and values.has(result)
  claim every bound: KnownBits {
    every variant in 0..values.variant_count {
      bound.includes(values.known(result, variant).bits) == every address: u16 {
        if addresses.has(address) {
          bound.includes(@known(old values, snapshot, address, variant).bits)
        }
      }
    }
  }

  first = addresses.base.low +% addresses.offset
  var covering = @get(snapshot, first)
  prove has_grown(@branches, values, @branches, values)
  prove addresses.has(first)
  prove every variant in 0..values.variant_count {
    values.known(covering, variant).bits == @known(values, snapshot, first, variant).bits
  }

  var done = Set<Part>()
  prove every address: u16 {
    is_wanted(addresses, [true, true], full_height, address) == addresses.has(address)
  } by {
    carries_are_right(addresses, address)
  }

  read_in(
    @branches,
    edit values,
    proof_only(values),
    whole(snapshot),
    addresses,
    edit covering,
    edit done,
  )
  covering
}

fn read_in(
  branches: Branches,
  edit values: Values,
  start: ProofOnly<Values>,
  part: Part,
  addresses: Addresses,
  edit covering: Value,
  edit done: Set<Part>,
) {
  proved require is_tree(branches, start, part.tree, part.height)
    and values.extends(start)
    and values.has(covering)
  proved require every earlier in done {
    every bound: KnownBits {
      every variant in 0..values.variant_count {
        if bound.includes(values.known(covering, variant).bits) {
          is_within(branches, start, addresses, earlier, variant, bound)
        }
      }
    }
  }

  claim values.extends(old values) and values.has(covering)
  claim every bound: KnownBits {
    every variant in 0..values.variant_count {
      bound.includes(values.known(covering, variant).bits)
        == (bound.includes((old values).known(old covering, variant).bits)
          and is_within(branches, start, addresses, part, variant, bound))
    }
  }

  claim every earlier in done {
    every bound: KnownBits {
      every variant in 0..values.variant_count {
        if bound.includes(values.known(covering, variant).bits) {
          is_within(branches, start, addresses, earlier, variant, bound)
        }
      }
    }
  }

  if part.is_unwanted() or done.has(part) { return }

  if part.height == 0 {
    covering = values.derive(:join_bits, covering, Value(part.tree))
    prove every bound: KnownBits {
      every variant in 0..values.variant_count {
        bound.includes(values.known(covering, variant).bits)
          == (bound.includes((old values).known(old covering, variant).bits)
            and bound.includes(start.known(Value(part.tree), variant).bits))
      }
    } by {
      known_bits.join_is_least(
        bound,
        (old values).known(old covering, variant).bits,
        start.known(Value(part.tree), variant).bits,
      )
    }
  } else {
    children = branches.key_at(part.tree)
    for index in u16(0)..16 {
      invariant values.extends(old values) and values.has(covering)
      invariant every earlier in done {
        every bound: KnownBits {
          every variant in 0..values.variant_count {
            if bound.includes(values.known(covering, variant).bits) {
              is_within(branches, start, addresses, earlier, variant, bound)
            }
          }
        }
      }

      invariant every bound: KnownBits {
        every variant in 0..values.variant_count {
          bound.includes(values.known(covering, variant).bits)
            == (bound.includes((old values).known(old covering, variant).bits)
              and every i in u16(0)..index {
                is_within(
                  branches,
                  start,
                  addresses,
                  part.below(addresses, i, children[i]),
                  variant,
                  bound,
                )
              })
        }
      }

      below = part.below(addresses, index, children[index])
      read_in(branches, edit values, start, below, addresses, edit covering, edit done)
    }

    prove every bound: KnownBits {
      every variant in 0..values.variant_count {
        is_within(branches, start, addresses, part, variant, bound) == every i in u16(0)..16 {
          is_within(
            branches,
            start,
            addresses,
            part.below(addresses, i, children[i]),
            variant,
            bound,
          )
        }
      }
    } by {
      within_by_children(branches, start, addresses, part, variant, bound)
    }
  }

  done.add(part)
}

// Does what `Values.merge` does, at every address.
pub fn Snapshots.merge(
  edit self,
  edit values: Values,
  meeting: Meeting,
  held: Snapshot,
  incoming: Snapshot,
  edit widened: VariantSet,
) -> Snapshot {
  proved require @fits(values) and @has(values, held) and @has(values, incoming)
  claim @fits(values) and @extends(values, old self, old values) and @has(values, result)
  claim every address: u16 {
    every variant in 0..values.variant_count {
      @known(values, result, address, variant) == merged(
        meeting.present.has(variant),
        meeting.arriving.has(variant),
        (old self).known(old values, held, address, variant),
        (old self).known(old values, incoming, address, variant),
      )
    }
  }

  claim every variant in 0..values.variant_count {
    changes = any address: u16 {
      @known(values, result, address, variant)
        != (old self).known(old values, held, address, variant)
    }

    widened.has(variant)
      == ((old widened).has(variant) or (meeting.present.has(variant) and changes))
  }

  if held == incoming { return held }
  if @merges.size > results_cached { @merges.clear() }

  tops = Merge {
    held: u32(held),
    incoming: u32(incoming),
    height: full_height,
    present: position_of(edit @variant_sets, meeting.present),
    arriving: position_of(edit @variant_sets, meeting.arriving),
  }

  proof merges_outlast_new_sets(@branches, values, @variant_sets, old @variant_sets, @merges)
  tree = merge_in(edit @branches, edit values, @variant_sets, edit @merges, tops, edit widened)
  @root(tree)
}

fn position_of(edit sets: VariantSets, variants: VariantSet) -> u32 {
  claim starts_with_sets(sets, old sets) and result < sets.size
  claim every variant: Int { sets.value_at(result).has(variant) == variants.has(variant) }

  position = sets.position(variants.key()) else sets.position_or_insert(variants.key(), variants)

  // Proofs can't see that only equal sets share a key.
  found = sets.value_at(position)
  if not (found.has_all(variants) and variants.has_all(found)) {
    panic("two sets have the same key")
  }

  u32(position)
}

fn merge_in(
  edit branches: Branches,
  edit values: Values,
  sets: VariantSets,
  edit merges: Map<Merge, Merged>,
  merge: Merge,
  edit widened: VariantSet,
) -> Tree {
  proved require merges_are_right(branches, values, sets, merges)
    and can_merge(branches, values, sets, merge)
  claim merges_are_right(branches, values, sets, merges)
    and has_grown(branches, values, old branches, old values)
  claim is_merged(branches, values, sets, merge, result)
  claim every variant in 0..values.variant_count {
    widened.has(variant)
      == ((old widened).has(variant) or widens(old branches, old values, sets, merge, variant))
  }

  if merges.get(merge) is some(known) {
    widened.add_all(known.widened)
    return known.tree
  }

  var widened_here = VariantSet.new()
  tree = if merge.height == 0 {
    meeting = Meeting {
      present: sets.value_at(merge.present),
      arriving: sets.value_at(merge.arriving),
    }

    value = u32(values.merge(meeting, Value(merge.held), Value(merge.incoming), edit widened_here))
    prove is_merged(branches, values, sets, merge, value)
    prove every variant in 0..values.variant_count {
      widened_here.has(variant) == widens(old branches, old values, sets, merge, variant)
    }

    value
  } else {
    offered = copy branches.key_at(merge.incoming)
    var children = copy branches.key_at(merge.held)
    for index in u16(0)..16 {
      invariant merges_are_right(branches, values, sets, merges)
        and has_grown(branches, values, old branches, old values)
      invariant every i in u16(0)..index {
        is_merged(branches, values, sets, merge.below(old branches, i), children[i])
      }

      invariant every variant in 0..values.variant_count {
        widened_here.has(variant) == any i in u16(0)..index {
          widens(old branches, old values, sets, merge.below(old branches, i), variant)
        }
      }

      spec part = merge.below(old branches, index)
      prove every variant in 0..values.variant_count {
        widens(branches, values, sets, part, variant)
          == widens(old branches, old values, sets, part, variant)
      } by {
        widening_is_kept(branches, values, old branches, old values, sets, part, variant)
      }

      if children[index] == offered[index] {
        proof equal_trees_merge(branches, values, sets, part)
        continue
      }

      below = Merge {
        ..merge,
        held: children[index],
        incoming: offered[index],
        height: merge.height - 1,
      }

      children[index] =
        merge_in(edit branches, edit values, sets, edit merges, below, edit widened_here)
    }

    spec earlier = branches
    joined = branch(edit branches, children)
    prove has_grown(branches, values, earlier, values)
    proof branch_is_merged(branches, values, sets, merge, joined)
    prove every variant in 0..values.variant_count {
      widened_here.has(variant) == widens(old branches, old values, sets, merge, variant)
    } by {
      widening_by_children(old branches, old values, sets, merge, variant)
    }

    joined
  }

  prove every variant in 0..values.variant_count {
    widened_here.has(variant) == widens(branches, values, sets, merge, variant)
  } by {
    widening_is_kept(branches, values, old branches, old values, sets, merge, variant)
  }

  widened.add_all(widened_here)
  merges[merge] = Merged { tree, widened: widened_here }
  tree
}

// What an overlay leaves in one word.
pub spec fn overlaid(mask: Known, top: Known, bottom: Known) -> Known {
  if mask.bits.high != 0 { top } else { bottom }
}

// Returns `top` wherever `mask` isn't zero, and `bottom` elsewhere.
pub fn Snapshots.overlay(
  edit self,
  edit values: Values,
  mask: Snapshot,
  top: Snapshot,
  bottom: Snapshot,
) -> Snapshot {
  proved require @fits(values) and @has(values, mask) and @has(values, top) and @has(values, bottom)
  claim @fits(values) and @extends(values, old self, old values) and @has(values, result)
  claim every address: u16 {
    every variant in 0..values.variant_count {
      @known(values, result, address, variant) == overlaid(
        (old self).known(old values, mask, address, variant),
        (old self).known(old values, top, address, variant),
        (old self).known(old values, bottom, address, variant),
      )
    }
  }

  if @overlays.size > results_cached { @overlays.clear() }

  tops = Overlay { mask: u32(mask), top: u32(top), bottom: u32(bottom), height: full_height }
  tree = overlay_in(edit @branches, edit values, edit @overlays, tops)
  @root(tree)
}

fn overlay_in(
  edit branches: Branches,
  edit values: Values,
  edit overlays: Map<Overlay, Tree>,
  overlay: Overlay,
) -> Tree {
  proved require has_zeros(branches)
    and overlays_are_right(branches, values, overlays)
    and can_overlay(branches, values, overlay)
  claim overlays_are_right(branches, values, overlays)
    and has_grown(branches, values, old branches, old values)
  claim is_overlaid(branches, values, overlay, result)

  Overlay { mask, top, bottom, height } = overlay
  if mask == 0 or top == bottom {
    proof zero_tree(branches, values, height)
    return bottom
  }

  if overlays.get(overlay) is some(known) { return known }

  tree = if height == 0 {
    value = u32(values.select(values.maybe_nonzero(Value(mask)), Value(top), Value(bottom)))
    prove has_grown(branches, values, old branches, old values)
    prove is_overlaid(branches, values, overlay, value)
    value
  } else {
    masks = copy branches.key_at(mask)
    tops = copy branches.key_at(top)
    var children = copy branches.key_at(bottom)
    for index in u16(0)..16 {
      invariant overlays_are_right(branches, values, overlays)
        and has_grown(branches, values, old branches, old values)

      below = Overlay {
        mask: masks[index],
        top: tops[index],
        bottom: children[index],
        height: height - 1,
      }

      children[index] = overlay_in(edit branches, edit values, edit overlays, below)
    }

    spec earlier = branches
    joined = branch(edit branches, children)
    prove has_grown(branches, values, earlier, values)
    proof branch_is_overlaid(branches, values, overlay, joined)
    joined
  }

  overlays[overlay] = tree
  tree
}

// Adding to the values or the snapshots changes no earlier snapshot.
pub proof fn snapshot_is_kept(
  snapshots: Snapshots,
  values: Values,
  earlier: Snapshots,
  earlier_values: Values,
  snapshot: Snapshot,
) {
  require snapshots.extends(values, earlier, earlier_values), earlier.has(earlier_values, snapshot)

  about snapshots.extends(values, earlier, earlier_values), earlier.has(earlier_values, snapshot)
  claim snapshots.has(values, snapshot)
  claim every address: u16, variant: Int {
    snapshots.known(values, snapshot, address, variant)
      == earlier.known(earlier_values, snapshot, address, variant)
  }
}

pub proof fn new_values_fit(snapshots: Snapshots, values: Values, earlier: Values) {
  require snapshots.fits(earlier), values.extends(earlier)

  about snapshots.fits(earlier), values.extends(earlier)
  claim snapshots.fits(values) and snapshots.extends(values, snapshots, earlier)

  prove has_grown(snapshots.branches, values, snapshots.branches, earlier)
}

pub proof fn zeros_are_zero(snapshots: Snapshots, values: Values) {
  claim snapshots.has(values, zeros)
  claim every address: u16, variant: Int {
    snapshots.known(values, zeros, address, variant) == exactly(0)
  }

  zero_tree(snapshots.branches, values, full_height)
}
