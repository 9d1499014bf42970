// Runs a small networked ball game.

must only panic explicitly

import ./inputs
