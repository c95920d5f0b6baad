// The rules that a plan keeps, stated for the claims. None of this runs, and it calls none of the
// code that it judges.

import ./freight { Carton, Pallet, Reason }

spec fn fits_standing(pallet: Pallet, a: Int, b: Int, height: Int) -> Bool {
  height <= pallet.max_height
    and ((a <= pallet.length and b <= pallet.width) or (b <= pallet.length and a <= pallet.width))
}

// This is none for a carton that could go on an empty pallet.
pub spec fn reason_to_leave_off(pallet: Pallet, carton: Carton) -> Reason? {
  Carton { length, width, height, weight, crush_limit, .. } = carton
  fits_tipped =
    fits_standing(pallet, length, height, width) or fits_standing(pallet, width, height, length)

  if length <= 0 or width <= 0 or height <= 0 or weight <= 0 or crush_limit < 0 {
    :bad_measurements
  } else if weight > pallet.max_weight {
    :too_heavy
  } else if fits_standing(pallet, length, width, height) {
    none
  } else if not fits_tipped {
    :too_large
  } else if carton.must_stay_upright {
    :only_fits_tipped
  } else {
    none
  }
}
