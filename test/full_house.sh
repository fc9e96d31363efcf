#!/bin/sh
# Fills a production to its limits on the built server, and checks that staff can still list it.
exec node "$(dirname "$0")/support/full_house.mjs"
