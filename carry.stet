// Carries one published height, and its uncertainty, to the day of observation.

must only panic explicitly

import time { Date }
import ./record { Name, Record }

const nm_per_um = 1000

// A benchmark as it stands on the day of observation.
pub data Carried {
  id: Name,
  realization: Name,
  elapsed_days: Int,  // This is negative if the observation was before the record's epoch.
  height_um: Int,
  sigma_um: Int,
}

pub fn carry(record: Record, observed: Date) -> Carried {
  claim is_carried(result, record, observed)

  // A benchmark never moves against its rate, and has its published values at its own epoch.
  claim if observed >= record.epoch and record.rate_nm_per_day <= 0 {
    result.height_um <= record.height_um
  }

  claim if observed >= record.epoch and record.rate_nm_per_day >= 0 {
    result.height_um >= record.height_um
  }

  claim if observed == record.epoch {
    result.height_um == record.height_um and result.sigma_um == record.height_sigma_um
  }

  // Carrying a height never makes it look more certain.
  claim result.sigma_um >= record.height_sigma_um

  elapsed_days = time.days_between(record.epoch, observed)

  // The sum is rounded, and not the movement alone, which would send some ties the other way.
  height_nm = record.height_um * nm_per_um + record.rate_nm_per_day * elapsed_days
  height_um = height_nm.mul_div(1, nm_per_um, :half_up) else never

  sigma_um = combine_sigmas(
    record.height_sigma_um * nm_per_um,
    record.rate_sigma_nm_per_day * elapsed_days.abs(),
  )

  Carried { id: record.id, realization: record.realization, elapsed_days, height_um, sigma_um }
}

// Returns the root of the sum of the squares, rounded up to whole micrometres. It searches among
// integers, because a float's root could come out too small.
fn combine_sigmas(a_nm: Int, b_nm: Int) -> Int {
  require 0 <= a_nm < 1 << 56, 0 <= b_nm < 1 << 56
  claim is_root_rounded_up(result, a_nm * a_nm + b_nm * b_nm)

  variance = square(a_nm) + square(b_nm)
  var low = 0, high = (a_nm + b_nm).ceil_div(nm_per_um)
  while low < high {
    // The answer stays between the two: high is large enough,
    invariant (high * 1000) * (high * 1000) >= variance

    // and anything below low is too small.
    invariant low == 0 or ((low - 1) * 1000) * ((low - 1) * 1000) < variance
    decreases high - low

    middle = (low + high) / 2
    if square(middle * nm_per_um) >= variance { high = middle } else { low = middle + 1 }
  }

  high
}

fn square(n: Int) -> i128 { i128(n) * n }

// The rule for a carried benchmark, in exact arithmetic.
pub spec fn is_carried(carried: Carried, record: Record, observed: Date) -> Bool {
  days = observed.day_number() - record.epoch.day_number()
  height_sigma_nm = record.height_sigma_um * 1000
  movement_sigma_nm = record.rate_sigma_nm_per_day * days

  carried.id == record.id
    and carried.realization == record.realization
    and carried.elapsed_days == days
    and is_rounded_half_away(
      carried.height_um,
      record.height_um * 1000 + record.rate_nm_per_day * days,
    )
    and is_root_rounded_up(
      carried.sigma_um,
      height_sigma_nm * height_sigma_nm + movement_sigma_nm * movement_sigma_nm,
    )
}

// The rule leaves no choice, so a height depends on nothing but its record and its day.
pub proof fn has_one_answer(a: Carried, b: Carried, record: Record, observed: Date) {
  require is_carried(a, record, observed), is_carried(b, record, observed)
  claim a == b
}

spec fn is_rounded_half_away(um: Int, exact_nm: Int) -> Bool {
  error_nm = um * 1000 - exact_nm
  if exact_nm >= 0 { -500 < error_nm <= 500 } else { -500 <= error_nm < 500 }
}

spec fn is_root_rounded_up(um: Int, square_nm: Int) -> Bool {
  nm = um * 1000
  um >= 0 and nm * nm >= square_nm and (um == 0 or (nm - 1000) * (nm - 1000) < square_nm)
}
