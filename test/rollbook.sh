#!/bin/sh
# Runs the Go module's own tests.
set -eu

export GOCACHE="$PWD/go-cache"
cd "$(dirname "$0")/../rollbook"
go vet ./...
go test ./...
