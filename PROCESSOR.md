# The processor

Every inverter model has the same invented 16-bit core, with its own choice of features.

- **Program.** An image is 1 to 65,536 little-endian 32-bit words, with no header. Each has an
  address, from 0. The program can't write to them.
- **Registers.** r0 to r15 hold 16 bits. r0 is always 0, and writing to it does nothing.
- **RAM** is 65,536 words of 16 bits, which only `store` changes. There are no interrupts.
- **Reset** clears the registers and RAM, and starts at address 0.
- **Calls.** `call` saves the return address and r8 to r15 on a stack that the program can't reach,
  and `ret` restores them. So r1 to r7 carry results. A `ret` with no caller halts, and so does a
  `call` when the stack is full.
- Numbers are unsigned. Arithmetic and addresses wrap at 16 bits.

## Features
| Bit of the feature word | Features |
|-|-|
| 0 to 5, instructions | `mul div sat minmax rot crc` |
| 6 to 15, devices | `battery solar generator relay fan display can rs485 wifi clock` |

Devices 0 to 5 are on every model: `panel meter bridge timer serial watchdog`. Devices 6 to 15 are
the optional ones, with the same numbers as their bits.

## Instructions
A word holds an opcode (bits 24 to 31), registers `a` (20 to 23) and `b` (16 to 19), and a number
`n` (0 to 15). Fields that an instruction doesn't use are 0. Any other word is invalid on all models.

| Opcode | Written | Does |
|-|-|-|
| 01 | `halt` | Stops |
| 02 | `ret` | Returns |
| 03 | `jump b+n` | Goes to that address |
| 04 | `call b+n` | Calls that address |
| 05 | `switch a, n` | Skips the next `a` instructions, but at most `n` |
| 08 to 0b | `beq a, b, n`, `bne`, `blt`, `bge` | Goes to `n` if `a` is =, ≠, < or ≥ `b` |
| 10 | `load a, b+n` | Reads RAM into `a` |
| 11 | `store a, b+n` | Writes `a` to RAM |
| 12 | `rom a, b+n` | Reads the low half of a word of the image. Past its end, that may be anything |
| 18 | `features a` | Reads the feature word |
| 19 | `has a, FEATURE` | Reads 1 if the model has feature number `b`, or else 0 |
| 1a | `in a, DEVICE, n` | Reads port `n` of device number `b`, which may be anything |
| 1b | `out a, DEVICE, n` | Writes `a` to that port |
| 20 to 2f | `add a, b, rN` and so on | Sets `a` from `b` and register number `n` |
| 30 to 3f | `add a, b, n` and so on | Sets `a` from `b` and `n` |

The low four bits of those last opcodes choose the operation.

| Number | Operation | Needs | Notes |
|-|-|-|-|
| 0 to 4 | `add sub and or xor` | | |
| 5, 6 | `shl shr` | | They shift by the second operand's low four bits |
| 7, 8 | `mul mulh` | `mul` | The product's low and high halves |
| 9, a | `div rem` | `div` | Dividing by 0 gives 65,535, and the first operand remains |
| b | `sadd` | `sat` | A sum that stops at 65,535 |
| c, d | `min max` | `minmax` | |
| e | `rol` | `rot` | Rotates left |
| f | `crc` | `crc` | Adds the second operand's low byte to a Modbus CRC |

## Source text
`canrun assemble` reads one instruction to a line, written as above. An address `b+n` may leave out
either part. `#` starts a comment, `name:` is a label, and `name = 0x100` is a constant.
`set a, x` is short for `add a, r0, x`, and `word n` is a word of data for `rom` to read.
