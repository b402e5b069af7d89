import ./fixtures { image_of }

fn report_on(source: Str, table_text: Str) -> Text {
  image = image_of(source)
  fleet = models.parse(table_text)
  var report = Report.new(image, fleet), text = ""
  report.write(piece => text.add(piece))
  text.trim_end()
}

test "invalid words and unknown targets get paths too" {
  source = "features r1; switch r1, 2; jump 90; word 7; in r2, serial, 0; call r2"
  expect report_on(source, "a:\nb: mul\nc: div\nd: div") == """
    Verdicts
      a  unsafe   no instruction at 0x005a
      b  unsafe   no instruction at 0x0003
      c  unknown  unknown target at 0x0005
      d  unknown  unknown target at 0x0005

    Optional instructions
      none

    0x0003  invalid word 0x00000007: no instruction
      Affects b
      Path from reset on b:
      0x0000-0x0001  switch r1, 2             to 0x0003
      0x0003-0x0003  invalid word 0x00000007  <- here

    0x0005  call r2: unknown target
      Affects c, d
      Path from reset on c:
      0x0000-0x0001  switch r1, 2  to 0x0004
      0x0004-0x0005  call r2       <- here

    0x005a  past the end of the image: no instruction
      Affects a
      Path from reset on a:
      0x0000-0x0001  switch r1, 2               to 0x0002
      0x0002-0x0002  jump 0x005a                to 0x005a
      0x005a-0x005a  past the end of the image  <- here
    """
}

test "a use isn't called guarded just because no model lacks its feature" {
  expect report_on("mul r1, r1, 2; halt", "a: mul")
    .ends_with("needs mul  every listed model has it")
}

test "a gap in a path is shown" {
  source = "set r2, 90; again: add r1, r1, 1; blt r1, r2, again; mul r1, r1, 2; halt"
  expect report_on(source, "a:").lines().last_items(5) == [
    "  0x0000-0x0000  add r2, r0, 90",
    "  ...            (some steps left out)",
    "  0x0001-0x0002  blt r1, r2, 0x0001     taken",
    "  0x0001-0x0002  blt r1, r2, 0x0001     not taken",
    "  0x0003-0x0003  mul r1, r1, 2          <- here",
  ]
}
