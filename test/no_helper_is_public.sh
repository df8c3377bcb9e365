#!/bin/sh
# A function with a `require` is a helper that trusts its caller, and would panic on a user's input.
# So the package's documentation, which lists all that a user can call, mustn't show one.
set -eu

public=$(stet doc limits.stet -v)
echo "$public" | grep -q 'fn Hierarchy.resolve'
! echo "$public" | sed 's|//.*||' | grep -w require
