#!/bin/sh
# Checks that no masked mean is much slower than a sum. It builds the program itself, since a .stet
# script would get a development build, whose loops aren't the ones that users run.
set -e
stet build bench/masked_means.stet -o tmp/masked_means
tmp/masked_means
