// The remainder of a frame that's all ones, and why it needn't be found a bit at a time.

part of algebra

pub proof fn one_more(count: Int, m: u64) {
  require count >= 0
  claim ones(count + 1, m) == times_x(ones(count, m), m) ^ 1
}

pub proof fn ones_join(j: Int, k: Int, m: u64) {
  require j >= 0, k >= 0
  decreases k
  claim ones(j + k, m) == shifted(ones(j, m), k, m) ^ ones(k, m)

  if k > 0 {
    ones_join(j, k - 1, m)
    one_more(j + k - 1, m)
    one_more(k - 1, m)
    shift_once_more(ones(j, m), k - 1, m)
    sum_times_x(shifted(ones(j, m), k - 1, m), ones(k - 1, m), m)
  }
}

// Multiplying by x + 1 cancels every term but the two at the ends.
pub proof fn ones_telescope(count: Int, m: u64) {
  require count >= 0, is_reduced(0b11, m)
  claim times(0b11, ones(count, m), m) == shifted(1, count, m) ^ 1

  all = ones(count, m)
  prove times(0b11, all, m) == times_x(all, m) ^ all by { remainders_commute(0b11, all, m) }

  prove times_x(all, m) ^ 1 == shifted(1, count, m) ^ all by { ones_join(1, count, m) }
}
