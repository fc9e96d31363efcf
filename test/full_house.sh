#!/bin/sh
# Fills a production to its limits on the built server, and checks that staff can still work on it.
exec node "$(dirname "$0")/support/full_house.mjs"
