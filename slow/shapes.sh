#!/bin/sh
# Referees every fifth angle and power at 128 of the shapes that a player can make, and fails if any
# leap is foul. `slow/shapes.sh 3` tries every third.
exec "$(dirname "$0")/every-leap.sh" shapes "$@"
