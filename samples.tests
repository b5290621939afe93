// Lines for the tests to share.

import ./line { Profile, Tone }

pub fn vdsl() -> Profile {
  Profile {
    tone_spacing_hz: 4312.5,
    symbols_per_second: 4000,
    allowed_bits: List.filled_by(15, n => n + 1),
    gap_db: 6.75,
    margin_db: 6.0,
    total_limit_dbm: 14.5,
  }
}
