#!/bin/bash
# Also seals the shipments with the most draws and the most explanations, which takes a minute or two.
# Run it in an empty folder, with the built server in PROGRAM and a free port in PORT.
set -e
exec "$(dirname "$0")/../test/largest.py" --slow
