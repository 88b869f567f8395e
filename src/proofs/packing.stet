// Why dividing or multiplying each of the ratios does the same to their sum.
part of packing

proof fn divides_sum(ratios: [Pieces], divisor: Int) {
  require divisor > 0, every ratio in ratios { divides(divisor, ratio) }
  claim ratios.sum() == divisor * ratios.sum(ratio => ratio / divisor)
}

proof fn scaled_sum(ratios: [Pieces], divisor: Int, carton: [Pieces], pack_count: Int) {
  require divisor > 0, carton.size == ratios.size
  require every size, ratio in ratios { carton[size] == ratio / divisor * pack_count }
  claim carton.sum() == ratios.sum(ratio => ratio / divisor) * pack_count

  if ratios.size > 0 {
    scaled_sum(ratios[..ratios.size - 1], divisor, carton[..carton.size - 1], pack_count)
  }
}
