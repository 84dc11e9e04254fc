// Operations on bits.

// Turns 1 into a u64 with every bit set, and leaves 0 alone.
pub inline fn all_if(bit: u64) -> u64 { 0 -% bit }

// Swaps the rows of a square of bits with its columns.
pub inline fn transpose(edit square: [u64; 64]) {
  swap_corners<32>(edit square, 0x0000_0000_ffff_ffff)
  swap_corners<16>(edit square, 0x0000_ffff_0000_ffff)
  swap_corners<8>(edit square, 0x00ff_00ff_00ff_00ff)
  swap_corners<4>(edit square, 0x0f0f_0f0f_0f0f_0f0f)
  swap_corners<2>(edit square, 0x3333_3333_3333_3333)
  swap_corners<1>(edit square, 0x5555_5555_5555_5555)
}

// Swaps the two corners that are off the diagonal, in each square whose side is 2n.
inline fn swap_corners<n>(edit square: [u64; 64], low: u64) {
  for top in 0..64 by 2 * n {
    for k in top..top + n {
      change = ((square[k] >> n) ^ square[k + n]) & low
      square[k] ^= change << n
      square[k + n] ^= change
    }
  }
}
