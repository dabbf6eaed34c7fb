#!/bin/sh
# Referees all 110,292 leaps that a player can set, on every core, and fails if any is foul.
# `slow/every-leap.sh 10` tries only every tenth angle and power.
set -e
cd "$(dirname "$0")/.."
stet build tools/every_leap/main.stet -o tmp/every-leap
exec tmp/every-leap "$@"
