#!/bin/sh
# Builds the library for C++, and runs the C++ tests. It runs in the package's folder.
set -e

out=$(mktemp -d)
trap 'rm -rf "$out"' EXIT

stet build --lib c steel.stet -o "$out"
(cd "$out" && cc -O2 -c steel_rt.c steel_try.c && ar rs libsteel.a steel_rt.o steel_try.o)

compile() {
  c++ -std=c++17 -O2 -Wall -Wextra -Werror -I"$out" "hosts/cpp/$1.cpp" "$out/libsteel.a" -pthread \
    -o "$out/$1"
}

compile steel_test
"$out/steel_test"
