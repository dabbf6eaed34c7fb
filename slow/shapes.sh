#!/bin/sh
# Referees every third angle and power at 128 of the shapes that a player can make, and fails if any
# leap is foul. `slow/shapes.sh 10` tries only every tenth.
exec "$(dirname "$0")/every-leap.sh" shapes "$@"
