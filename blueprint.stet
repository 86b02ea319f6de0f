// Turns a building into a short code for chat, and safely expands the codes that friends paste.

import ./src/building { Building, PartCount, is_parts_list, parts_list }
import ./src/format
import ./src/plan { Plan }
import ./src/refusal { Refusal }

pub data Limits {
  // The most cells that the grid may have, counting empty ones.
  max_cells: Int,
  // The most work that a code may take. A unit of work is a byte that was pasted, a cell of the
  // grid, or a cell that a rectangle covers.
  max_work: Int,
}

pub data Decoded {
  building: Building,
  // How many parts there are of each kind, from the lowest kind to the highest.
  parts: List<PartCount>,
}

// Expands a pasted code, which may be any bytes at all.
export fn decode(pasted: [u8], limits: Limits) -> Decoded fails Refusal {
  claim if succeeds { is_parts_list(result.parts, result.building.cells) }

  building = admit(pasted, limits).expand()
  parts = parts_list(building.cells)
  Decoded { building, parts }
}

// Returns words to show the player. They needn't be freed.
export fn explain(refusal: Refusal) -> Str { refusal.message }

// Reads a code's instructions, and refuses them if following them would break a limit.
fn admit(pasted: [u8], limits: Limits) -> Plan fails Refusal {
  if pasted.size > limits.max_work { fail :too_much_work }
  plan = format.read(pasted)
  if plan.extent.area() > limits.max_cells { fail :too_many_cells }
  if plan.work() > limits.max_work - pasted.size { fail :too_much_work }
  plan
}
