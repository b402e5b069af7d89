// Tests tables that mark the features that only some units have.
import ./fixtures { report_on, targets_in }
import ./printed

test "a use of a marked feature is guarded by a test of it" {
  source = "in r2, meter, 0; has r1, wifi; beq r1, r0, done; out r2, wifi, 0; done: halt"
  expect report_on(source, "home-1500: mul battery wifi?") == """
    Verdicts
      home-1500  safe

    Optional instructions
      0x0003  out r2, wifi, 0  needs wifi  guarded by 0x0002 (beq r1, r0, 0x0004)
    """
}

test "an untested use of a marked feature is unsafe" {
  source = "in r2, meter, 0; out r2, wifi, 0; halt"
  expect report_on(source, "link-900: wifi\nhome-1500: mul battery wifi?\nmini-600:") == """
    Verdicts
      link-900   safe
      home-1500  unsafe  needs wifi at 0x0001
      mini-600   unsafe  needs wifi at 0x0001

    Optional instructions
      0x0001  out r2, wifi, 0  needs wifi  UNGUARDED

    0x0001  out r2, wifi, 0: needs wifi
      Affects home-1500, mini-600
      Path from reset on home-1500:
      0x0000-0x0001  out r2, wifi, 0  <- here
    """
}

test "a test of another feature doesn't guard a marked one" {
  source = "in r2, meter, 0; has r1, can; beq r1, r0, done; out r2, rs485, 0; done: halt"
  expect report_on(source, "mini-600: rs485?\nsite-8000: can rs485?") == """
    Verdicts
      mini-600   safe
      site-8000  unsafe  needs rs485 at 0x0003

    Optional instructions
      0x0003  out r2, rs485, 0  needs rs485  UNGUARDED

    0x0003  out r2, rs485, 0: needs rs485
      Affects site-8000
      Path from reset on site-8000:
      0x0000-0x0002  beq r1, r0, 0x0004  not taken
      0x0003-0x0003  out r2, rs485, 0    <- here
    """
}

test "four marked features are followed through RAM, a helper and a loop" {
  source = "has r1, display; store r1, 0x10; loop: in r2, meter, 0; load r1, 0x10;"
    + "beq r1, r0, shown; out r2, display, 0; shown: has r1, crc; call sum_if; has r1, wifi;"
    + "beq r1, r0, sent; out r2, wifi, 0; sent: has r1, fan; beq r1, r0, loop;"
    + "out r2, fan, 0; jump loop; sum_if: beq r1, r0, summed; crc r2, r2, 1; summed: ret"
  expect report_on(source, "barn-2000?: crc? fan? mul display? wifi? fan?  # The label is worn.")
    == """
      Verdicts
        barn-2000?  safe

      Optional instructions
        0x0005  out r2, display, 0  needs display  guarded by 0x0004 (beq r1, r0, 0x0006)
        0x000a  out r2, wifi, 0     needs wifi     guarded by 0x0009 (beq r1, r0, 0x000b)
        0x000d  out r2, fan, 0      needs fan      guarded by 0x000c (beq r1, r0, 0x0002)
        0x0010  crc r2, r2, 1       needs crc      guarded by 0x000f (beq r1, r0, 0x0011)
      """
}

test "a model's list has the targets of all of its units" {
  source = "has r1, wifi; rom r2, r1+senders; call r2; halt; by_serial: out r3, serial, 0; ret;"
    + "by_wifi: out r3, wifi, 0; ret; senders: word by_serial; word by_wifi"
  expect targets_in(source, "mini-600:\nhome-1500: mul battery wifi?\nlink-900: wifi") == """
    0x0002  call r2
      mini-600: 0x0004
      home-1500: 0x0004 0x0006
      link-900: 0x0006
    """
}

test "a model is named once, with the first address of each reason on any of its units" {
  source = "has r1, wifi; beq r1, r0, 4; div r1, r1, 2; halt; mul r1, r1, 2; div r1, r1, 2; halt"
  shown = printed.parse(report_on(source, "a: fan? wifi?\nb: mul? div wifi?"))
  expect shown.verdicts.map(row => row.reasons)
    == ["needs div at 0x0002, needs mul at 0x0004", "needs mul at 0x0004"]
  expect shown.problems.map(problem => problem.affects) == [["a"], ["a", "b"], ["a"]]
}

test "one unit's unknown target is the model's, unless another unit is unsafe" {
  source = "has r1, wifi; beq r1, r0, go; in r1, wifi, 0; go: jump r1+4; mul r1, r1, 2; halt"
  shown = printed.parse(report_on(source, "a: mul wifi?\nb: wifi?"))
  expect shown.verdicts.map(row => "{row.verdict}: {row.reasons}") == [
    "unknown: unknown target at 0x0003",
    "unsafe: unknown target at 0x0003, needs mul at 0x0004",
  ]
  expect targets_in(source, "a: wifi?\nb:") == "0x0003  jump r1+0x0004\n  a: unknown\n  b: 0x0004"
}

test "a unit may have any mix of the marked features, and two tests of one agree" {
  has_just_mix = "features r1; set r2, {each(0..16)}; bne r1, r2, end; crc r1, r1, 2; end: halt"
  expect printed.parse(report_on(has_just_mix, "a: mul? div? sat? minmax?")).verdicts[0].verdict
    == "unsafe"

  twice = "has r1, wifi; features r2; shr r2, r2, 14; beq r1, r2, end; crc r1, r1, 2; end: halt"
  expect printed.parse(report_on(twice, "a: wifi?")).verdicts[0].verdict == "safe"
}

test "a path is on the unit with none of the marked features, if that's affected" {
  source = "has r1, fan; beq r1, r0, 3; set r2, 1; out r2, wifi, 0; halt"
  expect report_on(source, "a: {each("wifi? fan?", "fan? wifi?")}") == report_on(source, "a:")
}
