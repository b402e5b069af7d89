# An inverter's control loop, with one mistake in it.
has_fan = 0x0100
scaler = 0x0101

        has r1, fan
        store r1, has_fan       # Save a test's result for later.
        set r2, scale_by_shifts
        has r1, mul
        beq r1, r0, chosen
        set r2, scale_by_mul
chosen: store r2, scaler        # Choose a routine once.

loop:   in r1, meter, 0
        load r2, scaler
        call r2
        set r8, r1
        load r1, has_fan
        call cool_if            # Pass a result to a helper.
        set r1, 0x4000
        call test_bits          # Let a helper test for wifi.
        beq r1, r0, loop
        out r8, wifi, 0
        jump loop

scale_by_shifts:
        shl r2, r1, 1
        add r1, r1, r2
        ret

scale_by_mul:
        mul r1, r1, 10
        div r1, r1, 3           # The mistake: not every model with mul has div.
        ret

cool_if:
        beq r1, r0, cooled
        out r8, fan, 0
cooled: ret

test_bits:
        features r2
        and r1, r1, r2
        ret

checksum:                       # Nothing calls this.
        crc r1, r1, r2
        ret
