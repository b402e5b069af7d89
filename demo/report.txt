Verdicts
  mini-600    safe
  home-1500   unsafe  needs div at 0x0016
  home-1500b  safe
  solar-3000  safe
  site-8000   safe

Optional instructions
  0x0010  out r8, wifi, 0  needs wifi  guarded by 0x000f (beq r1, r0, 0x0007)
  0x0015  mul r1, r1, 10   needs mul   guarded by 0x0009 (call r2)
  0x0016  div r1, r1, 3    needs div   UNGUARDED
  0x0019  out r8, fan, 0   needs fan   guarded by 0x0018 (beq r1, r0, 0x001a)
  0x001e  crc r1, r1, r2   needs crc   no listed model reaches it

0x0016  div r1, r1, 3: needs div
  Affects home-1500
  Path from reset on home-1500:
  0x0000-0x0004  beq r1, r0, 0x0006  not taken
  0x0005-0x0005  add r2, r0, 21
  0x0006-0x0006  store r2, 0x0101
  0x0007-0x0009  call r2             to 0x0015
  0x0015-0x0016  div r1, r1, 3       <- here
