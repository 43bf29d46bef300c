#!/bin/sh
# The page runs as JavaScript, so that's where a saved or shared number has to give the same bridge.
set -e
cd "$(dirname "$0")/.."
stet test --js site/src/bridge.tests
