// The spin bands. As with a skater's arms, the smaller the total of weights times distances, the
// faster the spin.

pub const band_width = 25

// A band holds while the total is at least its `floor`. A loose boulder flies off if it's further
// from the axis than the band's `limit`. The last limit is one that not even a stack on a pole
// meets.
pub table Band | title: Str | floor: Int | limit: Int {
  drifting     | "Drifting" | 175        | 6
  turning      | "Turning"  | 150        | 5
  brisk        | "Brisk"    | 125        | 4
  whirling     | "Whirling" | 100        | 3
  dizzy        | "Dizzy"    | 75         | 2
  wild         | "Wild"     | 50         | 1
  frantic      | "Frantic"  | 25         | 0
  breakup      | "Breakup"  | 0          | -2
}

pub fn band_of(total: Int) -> Band {
  claim total >= result.floor or result == :breakup
  claim total < result.floor + band_width or result == :drifting

  Band.all.first_where(band => total >= band.floor) else :breakup
}

pub fn Band.faster(self) -> Band? { Band.all.get(Int(self) + 1) }

pub proof fn a_lower_total_never_spins_slower(lower: Int, higher: Int) {
  require lower <= higher
  claim Int(band_of(lower)) >= Int(band_of(higher))
  claim band_of(lower).limit <= band_of(higher).limit
}
