// Turns a building into a short code for chat, and safely expands the codes that friends paste.

import ./src/building

pub type Building = building.Building
