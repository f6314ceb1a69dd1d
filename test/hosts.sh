#!/bin/sh
# Builds the library, and runs the tests of the Go package and its caller.
set -e

stet build codesets.stet --lib c -o go/lib
cd go
go vet ./...
go test -race -count=1 ./...
