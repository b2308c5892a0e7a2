#!/bin/sh
# Releases test/release.sh's apps with a claim of their own. Any claim makes a release prove some of
# the package's again, for the app's types and functions, so each takes a minute or more.
set -eu
cd "$(dirname "$0")/.."
test/release.sh 'pub fn half(n: Size) -> Int {
  claim result <= n

  n / 2
}'
