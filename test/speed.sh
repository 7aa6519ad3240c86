#!/bin/sh
# A .stet script would get a development build, whose loops aren't the ones that users run.
set -e
stet build test/speed/main.stet -o tmp/speed
tmp/speed
