#!/bin/sh
# Runs the Go package's bursts of calls without the race detector, whose own memory would count.
set -e

# test/hosts.sh may be using go/lib, so this builds a copy.
package=$(mktemp -d)
trap 'rm -rf "$package"' EXIT
cp go/go.mod go/*.go go/library.c "$package"
stet build codesets.stet --lib c -o "$package/lib"
cd "$package"
go test -count=1 -v -run Burst .
