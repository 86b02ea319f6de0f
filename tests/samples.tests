// Limits, buildings and codes that several tests share.

import /blueprint { Limits, encode }
import /src/building { Building, Part }

// These are the limits in README.md's example.
pub const roomy = Limits { max_cells: 1 << 16, max_work: 1 << 20 }

pub const barracks =
  "BP1Phn2KF2h1NaaaaldJBdrqvhb3xcjqtfirl1gcftcg3lcezd1Tkvn1kch2jcocb1kcb2ji1Hm3occ"
    + "cplfjaXuhPad3X4M4N6Bb6dbEjFyg"

// A grid with nothing to repeat, so that its code is long.
pub fn factory() -> Building {
  cells =
    List<Part?>.filled_by(64 * 64, n => Part { kind: u32(n * n * n % 4099 % 40), facing: :north })
  Building { width: 64, height: 64, cells }
}

pub fn factory_code() -> Text { encode(factory()) }
