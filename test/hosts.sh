#!/bin/sh
# Builds the library, and runs the tests of the Go package and its caller.
set -e

stet build codesets.stet --lib c -o go/lib
cd go
go vet ./...

# These take about half of the time, so they run beside the others.
large='Large|Ladders'
go test -race -count=1 -run "$large" . &
status=0
go test -race -count=1 -skip "$large" ./... || status=$?
wait $!
exit $status
