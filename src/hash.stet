// The hash that tells bytes which hold a user's records from any others. 32 bits of it miss one
// difference in four billion.
//
// A CRC won't do for that. A record that's followed by its own CRC adds the same to a CRC around it
// whatever the record is, so one such record can pass for another.
import siphash

// It's part of the chip's format. It needn't be secret, so long as records aren't chosen to fit it.
const key = [u8('g'), 'a', 'p', 'r', 'i', 'n', 'g', ' ', 'r', 'e', 'c', 'o', 'r', 'd', 's', '.']

// SipHash-1-3 of `previous`, low byte first, and then the bytes. So one hash can go on from
// another.
pub fn of(bytes: [u8], previous: u64 = 0) -> u64 { siphash.siphash13(key, previous, bytes) }

// Its low 32 bits, which is what there's room for on the chip.
pub fn short(bytes: [u8]) -> u32 { u32.wrap(of(bytes)) }
