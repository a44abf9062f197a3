// The product of two sounds is the sum of their samples' products. Given those of each pair of
// sounds in a moment, the energy of any mix of them can be estimated without its samples.
import ./mixing { Row, Samples, first_lanes, lanes, load_row, multiply_pairs, row_bytes }

// The pairs are numbered in the order (0, 0), (1, 0), (1, 1), (2, 0) and so on.
pub inline fn pair_number(later: Int, earlier: Int) -> Int { later * (later + 1) / 2 + earlier }

pub fn pair_count(sounds: Int) -> Int { pair_number(sounds, 0) }

// The most times that any term of a product is rounded to a float.
pub fn roundings(samples_per_moment: Int) -> Int { samples_per_moment.ceil_div(lanes) + 6 }

// Writes the product of each pair of a moment's sounds at its number times `stride`.
pub simd fn write(samples: Samples, sounds: Int, edit table: [F32], stride: Int) {
  // Two sounds against two others take half as many loads as one pair at a time.
  for a in 0..sounds by 2 {
    if a + 1 < sounds {
      within = multiply<2, 3>(samples, [a, a + 1], [0, 1, 1], [0, 0, 1])
      table[pair_number(a, a) * stride] = within[0]
      for i in 0..2 { table[pair_number(a + 1, a + i) * stride] = within[1 + i] }
      for b in 0..a by 2 {
        across = multiply<4, 4>(samples, [a, a + 1, b, b + 1], [0, 0, 1, 1], [2, 3, 2, 3])
        for i in 0..4 {
          table[pair_number(a + i / 2, b + i % 2) * stride] = across[i]
        }
      }
    } else {
      table[pair_number(a, a) * stride] = multiply<1, 1>(samples, [a], [0], [0])[0]
      for b in 0..a by 2 {
        across = multiply<3, 2>(samples, [a, b, b + 1], [0, 0], [1, 2])
        for i in 0..2 { table[pair_number(a, b + i) * stride] = across[i] }
      }
    }
  }
}

type Sums = [F32; lanes / 2]

// Returns the products of some pairs of sounds. `left` and `right` are places in `sounds`.
inline fn multiply<count, pairs>(
  samples: Samples,
  sounds: [Int; count],
  left: [Int; pairs],
  right: [Int; pairs],
) -> [F32; pairs] {
  var sums = [[F32(0); lanes / 2]; pairs], rows = [[i16(0); lanes]; count], at: Size = 0
  var starts = [u32(0); count]
  for i in 0..count { starts[i] = u32(samples.start + sounds[i] * samples.stride) }
  while at + row_bytes <= samples.size {
    for i in 0..count { rows[i] = load_row(samples.bytes, starts[i] + at) }
    for i in 0..pairs { add_products(edit sums[i], rows[left[i]], rows[right[i]]) }
    at += row_bytes
  }

  if at < samples.size {
    for i in 0..count {
      rows[i] = first_lanes(load_row(samples.bytes, starts[i] + at), i16((samples.size - at) / 2))
    }

    for i in 0..pairs { add_products(edit sums[i], rows[left[i]], rows[right[i]]) }
    at += row_bytes
  }

  terms = F32(at / 4)
  var products = [F32(0); pairs]
  for i in 0..pairs { products[i] = total(sums[i]) + terms }
  products
}

// Each term is added less one, so that 2^31 fits.
inline fn add_products(edit sums: Sums, a: Row, b: Row) {
  terms = multiply_pairs(a, b)
  for k in 0..lanes / 2 { sums[k] += F32(terms[k] -% 1) }
}

pub inline fn total(row: [F32; 16]) -> F32 {
  var half = [F32(0); 8], quarter = [F32(0); 4]
  for k in 0..8 { half[k] = row[k] + row[k + 8] }
  for k in 0..4 { quarter[k] = half[k] + half[k + 4] }
  (quarter[0] + quarter[2]) + (quarter[1] + quarter[3])
}
