// Chooses the instructions for a building.

import ./building { Building }
import ./fill_search { find_fills }
import ./grid { Grid }
import ./plan { Plan }
import ./wiring

pub fn plan_for(building: Building) -> Plan {
  grid = Grid.of(building)
  Plan {
    extent: grid.extent,
    palette: grid.palette,
    fills: find_fills(grid),
    wiring: wiring.to_hops(building.wires, grid.extent),
  }
}
