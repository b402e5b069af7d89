import ./values { zero }

fn Snapshots.set(
  edit self,
  values: Values,
  snapshot: Snapshot,
  address: u16,
  value: Value,
) -> Snapshot {
  Snapshot(set_in(edit @branches, values, u32(snapshot), full_height, address, value))
}

test "a write changes just the addresses that a pointer may have" (
  a: u16,
  b: u16,
  offset: u16,
  probes: List<u16>,
) {
  var snapshots = Snapshots.new(), values = Values.new(1)
  base = exactly(a).join(exactly(b)).bits
  updated = snapshots.write(edit values, zeros, Store {
    value: unknown,
    addresses: Addresses { base, offset },
    variants: VariantSet.of([0]),
  })

  for probe in probes + [a, b, a & b, a | b, a +% 1, b -% 1, a +% 16, b -% 256] {
    expect snapshots.get(updated, probe +% offset)
      == if base.allows(probe) { unknown } else { zero }
  }
}

test "a buffer may cross any boundary, and its neighbors are left alone" {
  offset: u16 = each(0, 0x0ffd, 0xfffb)
  var snapshots = Snapshots.new(), values = Values.new(1)
  buffer = Addresses { base: KnownBits { low: 0, high: 7 }, offset }
  updated = snapshots.write(edit values, zeros, Store {
    value: unknown,
    addresses: buffer,
    variants: VariantSet.of([0]),
  })

  for address in 0..65_536 {
    expect (snapshots.get(updated, u16(address)) == unknown) == (u16(address) -% offset < 8)
  }
}

test "a read covers every word that it may be of" {
  var snapshots = Snapshots.new(), values = Values.new(1), ram = zeros
  for (address, number) in [(0xff, 0x11), (0x100, 0x13), (0x101, 0x80)] {
    value = values.uniform(exactly(u16(number)))
    ram = snapshots.set(values, ram, u16(address), value)
  }

  value = snapshots.read(edit values, ram, Addresses {
    base: KnownBits { low: 0, high: 1 },
    offset: 0xff,
  })

  expect values.on(value, 0).bits == KnownBits { low: 0x11, high: 0x13 }
}

test "a merge keeps the variants apart" {
  var snapshots = Snapshots.new(), values = Values.new(3), widened = VariantSet.new()
  one = values.uniform(exactly(1))
  incoming = snapshots.set(values, zeros, 0x1234, one)
  present = VariantSet.of([0, 1])
  arriving = VariantSet.of([1, 2])
  merged =
    snapshots.merge(edit values, Meeting { present, arriving }, zeros, incoming, edit widened)
  expect [0, 1, 2].map(variant => values.on(snapshots.get(merged, 0x1234), variant))
    == [exactly(0), Known { bits: KnownBits { low: 0, high: 1 } }, exactly(1)]
  expect widened.list() == [1]
  expect snapshots.set(values, merged, 0x1234, zero) == zeros
}
