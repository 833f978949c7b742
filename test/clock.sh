#!/bin/sh
# Runs the clock's Go test. It can't be a Stet test, since any panic in Go fails one of those.
set -eu
export GOCACHE="$PWD/go-cache"
cd "$(dirname "$0")/.."
go test ./traceclock
