// What a tree of branches means, and the lemmas that ram.stet's proofs use.
part of ram

spec fn children_of(branches: Branches, tree: Int) -> [Tree; 16] {
  if branches.entry_list().get(tree) is some(entry) { entry.key } else { [0; 16] }
}

spec fn child(branches: Branches, tree: Tree, index: u16) -> Tree {
  if tree < branches.size and index < 16 { children_of(branches, tree)[index] } else { 0 }
}

spec fn is_tree(branches: Branches, values: Values, tree: Tree, height: Height) -> Bool {
  if height == 0 { return values.has(Value(tree)) }
  tree < branches.size and every index in u16(0)..16 {
    is_tree(branches, values, child(branches, tree, index), height - 1)
  }
}

spec fn leaf(branches: Branches, tree: Tree, height: Height, address: u16) -> Tree {
  if height == 0 { return tree }
  leaf(branches, child(branches, tree, digit(address, height)), height - 1, address)
}

spec fn word(
  branches: Branches,
  values: Values,
  tree: Tree,
  height: Height,
  address: u16,
  variant: Int,
) -> Known {
  values.known(Value(leaf(branches, tree, height, address)), variant)
}

spec fn starts_with(branches: Branches, earlier: Branches) -> Bool {
  branches.size >= earlier.size
    and every tree in 0..earlier.size { children_of(branches, tree) == children_of(earlier, tree) }
}

spec fn has_grown(
  branches: Branches,
  values: Values,
  old_branches: Branches,
  old_values: Values,
) -> Bool {
  starts_with(branches, old_branches) and values.extends(old_values)
}

proof fn tree_is_kept(
  branches: Branches,
  values: Values,
  old_branches: Branches,
  old_values: Values,
  tree: Tree,
  height: Height,
) {
  require has_grown(branches, values, old_branches, old_values),
    is_tree(old_branches, old_values, tree, height)

  about has_grown(branches, values, old_branches, old_values),
    is_tree(old_branches, old_values, tree, height)
  claim is_tree(branches, values, tree, height)
  claim every address: u16 {
    leaf(branches, tree, height, address) == leaf(old_branches, tree, height, address)
      and old_values.has(Value(leaf(old_branches, tree, height, address)))
  }

  if height > 0 {
    prove every index in u16(0)..16 {
      below = child(old_branches, tree, index)
      is_tree(branches, values, below, height - 1) and every address: u16 {
        leaf(branches, below, height - 1, address) == leaf(old_branches, below, height - 1, address)
          and old_values.has(Value(leaf(old_branches, below, height - 1, address)))
      }
    } by {
      tree_is_kept(
        branches,
        values,
        old_branches,
        old_values,
        child(old_branches, tree, index),
        height - 1,
      )
    }
  }
}

// The two addresses lead to the same leaf of a tree of this height.
spec fn agree(a: u16, b: u16, height: Height) -> Bool {
  height == 0 or (digit(a, height) == digit(b, height) and agree(a, b, height - 1))
}

spec fn with_digit(address: u16, height: Height, index: u16) -> u16 {
  require height > 0, index < 16
  claim digit(result, height) == index and agree(result, address, height - 1) by {
    cases height
    unfold agree(result, address, height - 1) 4
  }

  shift = 4 * (height - 1)
  (address & ~(u16(15) <<% shift)) | (index <<% shift)
}

// A walk that has come this far with these carries will visit the address.
spec fn is_wanted(addresses: Addresses, carries: [Bool; 2], height: Height, address: u16) -> Bool {
  claim if result { carries[0] or (height > 0 and carries[1]) }

  if height == 0 { return carries[0] }
  is_wanted(
    addresses,
    addresses.carries_into(carries, height, digit(address, height)),
    height - 1,
    address,
  )
}

proof fn carries_are_right(addresses: Addresses, address: u16) {
  claim is_wanted(addresses, [true, true], full_height, address) == addresses.has(address)

  third = addresses.carries_into([true, true], 4, digit(address, 4))
  second = addresses.carries_into(third, 3, digit(address, 3))
  first = addresses.carries_into(second, 2, digit(address, 2))
  last = addresses.carries_into(first, 1, digit(address, 1))
  prove last[0] == addresses.has(address) by bits
  prove is_wanted(addresses, [true, true], full_height, address) == last[0] by {
    unfold is_wanted(addresses, [true, true], full_height, address) 5
  }
}

proof fn agreeing_leaves(branches: Branches, tree: Tree, height: Height, a: u16, b: u16) {
  require agree(a, b, height)
  claim leaf(branches, tree, height, a) == leaf(branches, tree, height, b)
}

proof fn agreeing_walks(addresses: Addresses, carries: [Bool; 2], height: Height, a: u16, b: u16) {
  require agree(a, b, height)
  claim is_wanted(addresses, carries, height, a) == is_wanted(addresses, carries, height, b)
}

// `tree` is the part after a store to an uncertain address.
spec fn is_written(
  branches: Branches,
  values: Values,
  store: Store,
  part: Part,
  tree: Tree,
) -> Bool {
  opaque
  is_tree(branches, values, part.tree, part.height)
    and is_tree(branches, values, tree, part.height)
    and values.has(store.value)
    and every address: u16 {
      every variant in 0..values.variant_count {
        held = word(branches, values, part.tree, part.height, address, variant)
        is_hit = store.variants.has(variant)
          and is_wanted(store.addresses, part.carries, part.height, address)
        word(branches, values, tree, part.height, address, variant)
          == if is_hit { held.join(values.known(store.value, variant)) } else { held }
      }
    }
}

proof fn write_is_kept(
  branches: Branches,
  values: Values,
  old_branches: Branches,
  old_values: Values,
  store: Store,
  part: Part,
  tree: Tree,
) {
  require has_grown(branches, values, old_branches, old_values),
    is_written(old_branches, old_values, store, part, tree)

  about has_grown(branches, values, old_branches, old_values),
    is_written(old_branches, old_values, store, part, tree)
  claim is_written(branches, values, store, part, tree)
}

proof fn branch_is_written(
  branches: Branches,
  values: Values,
  store: Store,
  part: Part,
  tree: Tree,
) {
  require part.height > 0, part.tree < branches.size, tree < branches.size
  require every index in u16(0)..16 {
    is_written(
      branches,
      values,
      store,
      part.below(store.addresses, index, child(branches, part.tree, index)),
      child(branches, tree, index),
    )
  }

  claim is_written(branches, values, store, part, tree)
}

// On this variant, `bound` includes each wanted word of the part.
spec fn is_within(
  branches: Branches,
  values: Values,
  addresses: Addresses,
  part: Part,
  variant: Int,
  bound: KnownBits,
) -> Bool {
  every address: u16 {
    if is_wanted(addresses, part.carries, part.height, address) {
      bound.includes(word(branches, values, part.tree, part.height, address, variant).bits)
    }
  }
}

proof fn within_by_children(
  branches: Branches,
  values: Values,
  addresses: Addresses,
  part: Part,
  variant: Int,
  bound: KnownBits,
) {
  require part.height > 0
  claim is_within(branches, values, addresses, part, variant, bound) == every index in u16(0)..16 {
    is_within(
      branches,
      values,
      addresses,
      part.below(addresses, index, child(branches, part.tree, index)),
      variant,
      bound,
    )
  }

  if is_within(branches, values, addresses, part, variant, bound) {
    prove every index in u16(0)..16 {
      every address: u16 {
        below = part.below(addresses, index, child(branches, part.tree, index))
        if is_wanted(addresses, below.carries, below.height, address) {
          bound.includes(word(branches, values, below.tree, below.height, address, variant).bits)
        }
      }
    } by {
      below = part.below(addresses, index, child(branches, part.tree, index))
      full = with_digit(address, part.height, index)
      agreeing_leaves(branches, below.tree, below.height, full, address)
      agreeing_walks(addresses, below.carries, below.height, full, address)
      prove is_wanted(addresses, part.carries, part.height, full)
        == is_wanted(addresses, below.carries, below.height, address)
    }
  }
}

spec fn has_zeros(branches: Branches) -> Bool {
  branches.size > 0 and children_of(branches, 0) == [0; 16]
}

proof fn zero_tree(branches: Branches, values: Values, height: Height) {
  require has_zeros(branches)
  claim is_tree(branches, values, 0, height)
    and every address: u16 { leaf(branches, 0, height, address) == 0 }

  if height > 0 { zero_tree(branches, values, height - 1) }
}

// Merges

spec fn starts_with_sets(sets: VariantSets, earlier: VariantSets) -> Bool {
  sets.size >= earlier.size
    and every at in 0..earlier.size { identical(sets.value_at(at), earlier.value_at(at)) }
}

spec fn is_in(sets: VariantSets, position: u32, variant: Int) -> Bool {
  position < sets.size and sets.value_at(position).has(variant)
}

spec fn Merge.below(self, branches: Branches, index: u16) -> Merge {
  Merge {
    ..self,
    held: child(branches, @held, index),
    incoming: child(branches, @incoming, index),
    height: max(@height - 1, 0),
  }
}

spec fn can_merge(branches: Branches, values: Values, sets: VariantSets, merge: Merge) -> Bool {
  is_tree(branches, values, merge.held, merge.height)
    and is_tree(branches, values, merge.incoming, merge.height)
    and merge.present < sets.size
    and merge.arriving < sets.size
}

spec fn merged_word(
  branches: Branches,
  values: Values,
  sets: VariantSets,
  merge: Merge,
  address: u16,
  variant: Int,
) -> Known {
  merged(
    is_in(sets, merge.present, variant),
    is_in(sets, merge.arriving, variant),
    word(branches, values, merge.held, merge.height, address, variant),
    word(branches, values, merge.incoming, merge.height, address, variant),
  )
}

spec fn is_merged(
  branches: Branches,
  values: Values,
  sets: VariantSets,
  merge: Merge,
  tree: Tree,
) -> Bool {
  opaque
  can_merge(branches, values, sets, merge)
    and is_tree(branches, values, tree, merge.height)
    and every address: u16 {
      every variant in 0..values.variant_count {
        word(branches, values, tree, merge.height, address, variant)
          == merged_word(branches, values, sets, merge, address, variant)
      }
    }
}

spec fn widens(
  branches: Branches,
  values: Values,
  sets: VariantSets,
  merge: Merge,
  variant: Int,
) -> Bool {
  opaque
  is_in(sets, merge.present, variant) and any address: u16 {
    merged_word(branches, values, sets, merge, address, variant)
      != word(branches, values, merge.held, merge.height, address, variant)
  }
}

spec fn merges_are_right(
  branches: Branches,
  values: Values,
  sets: VariantSets,
  merges: Map<Merge, Merged>,
) -> Bool {
  every merge, known in merges {
    is_merged(branches, values, sets, merge, known.tree)
      and every variant in 0..values.variant_count {
        known.widened.has(variant) == widens(branches, values, sets, merge, variant)
      }
  }
}

proof fn merge_is_kept(
  branches: Branches,
  values: Values,
  old_branches: Branches,
  old_values: Values,
  sets: VariantSets,
  merge: Merge,
  tree: Tree,
) {
  require has_grown(branches, values, old_branches, old_values),
    is_merged(old_branches, old_values, sets, merge, tree)

  about has_grown(branches, values, old_branches, old_values),
    is_merged(old_branches, old_values, sets, merge, tree)
  claim is_merged(branches, values, sets, merge, tree)
}

proof fn widening_is_kept(
  branches: Branches,
  values: Values,
  old_branches: Branches,
  old_values: Values,
  sets: VariantSets,
  merge: Merge,
  variant: Int,
) {
  require has_grown(branches, values, old_branches, old_values),
    can_merge(old_branches, old_values, sets, merge)
  claim widens(branches, values, sets, merge, variant)
    == widens(old_branches, old_values, sets, merge, variant)

  prove every address: u16 {
    merged_word(branches, values, sets, merge, address, variant)
        == merged_word(old_branches, old_values, sets, merge, address, variant)
      and word(branches, values, merge.held, merge.height, address, variant)
        == word(old_branches, old_values, merge.held, merge.height, address, variant)
  }
}

proof fn merges_are_kept(
  branches: Branches,
  values: Values,
  old_branches: Branches,
  old_values: Values,
  sets: VariantSets,
  merges: Map<Merge, Merged>,
) {
  require has_grown(branches, values, old_branches, old_values),
    merges_are_right(old_branches, old_values, sets, merges)

  about has_grown(branches, values, old_branches, old_values),
    merges_are_right(old_branches, old_values, sets, merges)
  claim merges_are_right(branches, values, sets, merges)

  prove every merge, _ in merges {
    every variant in 0..values.variant_count {
      widens(branches, values, sets, merge, variant)
        == widens(old_branches, old_values, sets, merge, variant)
    }
  } by {
    widening_is_kept(branches, values, old_branches, old_values, sets, merge, variant)
  }
}

proof fn merges_outlast_new_sets(
  branches: Branches,
  values: Values,
  sets: VariantSets,
  old_sets: VariantSets,
  merges: Map<Merge, Merged>,
) {
  require starts_with_sets(sets, old_sets), merges_are_right(branches, values, old_sets, merges)
  claim merges_are_right(branches, values, sets, merges)

  prove every merge, _ in merges {
    every variant: Int {
      is_in(sets, merge.present, variant) == is_in(old_sets, merge.present, variant)
        and is_in(sets, merge.arriving, variant) == is_in(old_sets, merge.arriving, variant)
    }
  }

  prove every merge, _ in merges {
    every address: u16, variant: Int {
      merged_word(branches, values, sets, merge, address, variant)
        == merged_word(branches, values, old_sets, merge, address, variant)
    }
  }
}

proof fn equal_trees_merge(branches: Branches, values: Values, sets: VariantSets, merge: Merge) {
  require can_merge(branches, values, sets, merge), merge.held == merge.incoming
  claim is_merged(branches, values, sets, merge, merge.held)
  claim every variant: Int { not widens(branches, values, sets, merge, variant) }
}

proof fn branch_is_merged(
  branches: Branches,
  values: Values,
  sets: VariantSets,
  merge: Merge,
  tree: Tree,
) {
  require merge.height > 0, can_merge(branches, values, sets, merge), tree < branches.size
  require every index in u16(0)..16 {
    is_merged(branches, values, sets, merge.below(branches, index), child(branches, tree, index))
  }

  claim is_merged(branches, values, sets, merge, tree)

  prove every address: u16 {
    every variant in 0..values.variant_count {
      word(branches, values, tree, merge.height, address, variant)
        == merged_word(branches, values, sets, merge, address, variant)
    }
  } by {
    index = digit(address, merge.height)
    below = merge.below(branches, index)
    prove is_merged(branches, values, sets, below, child(branches, tree, index))
    prove word(branches, values, child(branches, tree, index), below.height, address, variant)
      == merged_word(branches, values, sets, below, address, variant)
  }
}

proof fn widening_by_children(
  branches: Branches,
  values: Values,
  sets: VariantSets,
  merge: Merge,
  variant: Int,
) {
  require merge.height > 0
  claim widens(branches, values, sets, merge, variant) == any index in u16(0)..16 {
    widens(branches, values, sets, merge.below(branches, index), variant)
  }

  prove every address: u16 {
    below = merge.below(branches, digit(address, merge.height))
    if is_in(sets, merge.present, variant)
        and merged_word(branches, values, sets, merge, address, variant)
          != word(branches, values, merge.held, merge.height, address, variant) {
      widens(branches, values, sets, below, variant)
    }
  }

  prove every index in u16(0)..16 {
    every address: u16 {
      below = merge.below(branches, index)
      if is_in(sets, merge.present, variant)
          and merged_word(branches, values, sets, below, address, variant)
            != word(branches, values, below.held, below.height, address, variant) {
        widens(branches, values, sets, merge, variant)
      }
    }
  } by {
    below = merge.below(branches, index)
    full = with_digit(address, merge.height, index)
    agreeing_leaves(branches, below.held, below.height, full, address)
    prove merged_word(branches, values, sets, merge, full, variant)
      == merged_word(branches, values, sets, below, address, variant)
  }
}

// Overlays

spec fn Overlay.below(self, branches: Branches, index: u16) -> Overlay {
  Overlay {
    mask: child(branches, @mask, index),
    top: child(branches, @top, index),
    bottom: child(branches, @bottom, index),
    height: max(@height - 1, 0),
  }
}

spec fn can_overlay(branches: Branches, values: Values, overlay: Overlay) -> Bool {
  is_tree(branches, values, overlay.mask, overlay.height)
    and is_tree(branches, values, overlay.top, overlay.height)
    and is_tree(branches, values, overlay.bottom, overlay.height)
}

spec fn is_overlaid(branches: Branches, values: Values, overlay: Overlay, tree: Tree) -> Bool {
  opaque
  can_overlay(branches, values, overlay)
    and is_tree(branches, values, tree, overlay.height)
    and every address: u16 {
      every variant in 0..values.variant_count {
        word(branches, values, tree, overlay.height, address, variant) == overlaid(
          word(branches, values, overlay.mask, overlay.height, address, variant),
          word(branches, values, overlay.top, overlay.height, address, variant),
          word(branches, values, overlay.bottom, overlay.height, address, variant),
        )
      }
    }
}

spec fn overlays_are_right(
  branches: Branches,
  values: Values,
  overlays: Map<Overlay, Tree>,
) -> Bool {
  every overlay, tree in overlays { is_overlaid(branches, values, overlay, tree) }
}

proof fn overlay_is_kept(
  branches: Branches,
  values: Values,
  old_branches: Branches,
  old_values: Values,
  overlay: Overlay,
  tree: Tree,
) {
  require has_grown(branches, values, old_branches, old_values),
    is_overlaid(old_branches, old_values, overlay, tree)

  about has_grown(branches, values, old_branches, old_values),
    is_overlaid(old_branches, old_values, overlay, tree)
  claim is_overlaid(branches, values, overlay, tree)
}

proof fn branch_is_overlaid(branches: Branches, values: Values, overlay: Overlay, tree: Tree) {
  require overlay.height > 0, can_overlay(branches, values, overlay), tree < branches.size
  require every index in u16(0)..16 {
    is_overlaid(branches, values, overlay.below(branches, index), child(branches, tree, index))
  }

  claim is_overlaid(branches, values, overlay, tree)
}
