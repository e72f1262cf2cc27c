#!/bin/sh
# Builds the library for C++, and runs the C++ tests.
set -eu

work=$(mktemp -d)
trap 'rm -rf "$work"' EXIT

stet build --lib c dubbing.stet -o "$work/lib"
compile() {
  name=$1
  shift
  c++ -std=c++20 -Wall -Wextra -Werror -I"$work/lib" "$@" "hosts/cpp/$name.cpp" \
    "$work/lib/libdubbing.a" -pthread -o "$work/$name"
}

compile tests
"$work/tests"
