#!/bin/sh
# A .stet file in this folder would get a development build, which sketches about three times as
# slowly as a user's. So this makes an optimized one, which is what the limits on time are for.
set -eu
built=$(mktemp -d)
trap 'rm -rf "$built"' EXIT

stet build bench/sketch_times.stet -o "$built/sketch_times"
"$built/sketch_times"
