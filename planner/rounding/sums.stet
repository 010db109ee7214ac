// The rounding of sums over the joints. Each joint that's added loosens the bounds a little.

part of rounding

// What one joint or several add to three sums: the change between two poses that are near each
// other on a line, the change along the whole line, and the sweep.
spec data Terms { near: F64, whole: F64, sweep: F64 }

spec fn terms_for(joint: Joint, from: F64, to: F64, asked: F64, other: F64) -> Terms {
  Terms {
    near: joint.rate * (other - asked).abs(),
    whole: joint.rate * (to - from).abs(),
    sweep: joint.rate * extent(joint),
  }
}

// The bounds for one joint. The tiny amounts are for products that underflow.
spec fn Terms.is_bounded(self, apart: F64) -> Bool {
  0.0 <= @sweep <= 2e21
    and 0.0 <= @whole <= 3.0 * @sweep + 1e-40
    and 0.0 <= @near <= apart * @whole + 4e-12 * @sweep + 1e-40
}

proof fn wholes_add(sums: Terms, more: Terms, factor: F64, next: F64, tiny: F64, next_tiny: F64) {
  require 3.0 <= factor, factor + 1e-4 <= next <= 3.9
  require 0.0 <= tiny, tiny + 5e-40 <= next_tiny <= 5e-36
  require 0.0 <= sums.sweep <= 1e25, 0.0 <= sums.whole <= factor * sums.sweep + tiny
  require 0.0 <= more.sweep <= 2e21, 0.0 <= more.whole <= 3.0 * more.sweep + 1e-40

  spec sweep = sums.sweep + more.sweep
  claim 0.0 <= sums.whole + more.whole <= next * sweep + next_tiny
  claim sums.whole <= 4.0 * sums.sweep + 1e-35

  prove 0.0 <= factor * sums.sweep <= 4.0 * sums.sweep + 1e-47
  prove 0.0 <= factor * sweep <= 4.0 * sweep + 1e-47
  prove 0.0 <= next * sweep <= 4.0 * sweep + 1e-47
  prove factor * sums.sweep + 3.0 * more.sweep <= factor * sweep + 1e-5 * sweep + 1e-46
  prove factor * sweep + 9e-5 * sweep <= next * sweep + 1e-46
}

proof fn nears_add(
  sums: Terms,
  more: Terms,
  apart: F64,
  share: F64,
  next: F64,
  tiny: F64,
  next_tiny: F64,
) {
  require 4e-12 <= share, share + 5e-14 <= next <= 1e-9
  require 0.0 <= tiny, tiny + 5e-40 <= next_tiny <= 1e-35
  require 0.0 <= apart <= 2.0, more.is_bounded(apart)
  require 0.0 <= sums.sweep <= 1e25, 0.0 <= sums.whole <= 4.0 * sums.sweep + 1e-35
  require 0.0 <= sums.near <= apart * sums.whole + share * sums.sweep + tiny

  spec (whole, sweep) = (sums.whole + more.whole, sums.sweep + more.sweep)
  claim 0.0 <= sums.near + more.near <= apart * whole + next * sweep + next_tiny

  prove apart * sums.whole + apart * more.whole <= apart * whole + 1e-14 * sweep + 1e-45
  prove share * sums.sweep + 4e-12 * more.sweep + 4e-14 * sweep <= next * sweep + 1e-45
}

proof fn sums_are_bounded(
  count: Int,
  joints: [Joint],
  from: [F64],
  to: [F64],
  asked: [F64],
  other: [F64],
  apart: F64,
) {
  require from.size == joints.size, to.size == joints.size
  require asked.size == joints.size, other.size == joints.size
  require 0 <= count <= joints.size <= 1000, 0.0 <= apart <= 2.0
  require every index, joint in joints {
    terms_for(joint, from[index], to[index], asked[index], other[index]).is_bounded(apart)
  }

  spec near = allowed_by_first(count, joints, asked, other)
  spec whole = allowed_by_first(count, joints, from, to)
  spec sweep = sweep_of_first(count, joints)
  claim 0.0 <= sweep <= F64(count) * 3e21
  claim 0.0 <= whole <= factor_for(count) * sweep + tiny_for(count)
  claim 0.0 <= near <= apart * whole + share_for(count) * sweep + tiny_for(count)

  decreases count

  if count > 0 {
    spec last = count - 1
    spec more = terms_for(joints[last], from[last], to[last], asked[last], other[last])
    spec sums = Terms {
      near: allowed_by_first(last, joints, asked, other),
      whole: allowed_by_first(last, joints, from, to),
      sweep: sweep_of_first(last, joints),
    }

    bounds_loosen(last)
    sums_are_bounded(last, joints, from, to, asked, other, apart)
    wholes_add(sums, more, factor_for(last), factor_for(count), tiny_for(last), tiny_for(count))
    nears_add(sums, more, apart, share_for(last), share_for(count), tiny_for(last), tiny_for(count))
  }
}

proof fn bounds_loosen(count: Int) {
  require 0 <= count < 1000
  claim 3.0 <= factor_for(count), factor_for(count) + 1e-4 <= factor_for(count + 1) <= 3.9
  claim 4e-12 <= share_for(count), share_for(count) + 5e-14 <= share_for(count + 1) <= 1e-9
  claim 0.0 <= tiny_for(count), tiny_for(count) + 5e-40 <= tiny_for(count + 1) <= 5e-36
}

spec fn factor_for(count: Int) -> F64 { 3.0 + F64(count) * 2e-4 }

spec fn share_for(count: Int) -> F64 { 4e-12 + F64(count) * 6e-14 }

spec fn tiny_for(count: Int) -> F64 { F64(count) * 1e-39 }
