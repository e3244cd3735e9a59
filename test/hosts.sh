#!/bin/sh
# Builds the library for C++, and runs the C++ tests. It runs in the package's folder.
set -e

out=$(mktemp -d)
trap 'rm -rf "$out"' EXIT

stet build --lib c steel.stet -o "$out"
(cd "$out" && cc -O2 -c steel_rt.c steel_try.c && ar rs libsteel.a steel_rt.o steel_try.o)

compile() {
  c++ -std=c++17 -O2 -Wall -Wextra -Werror -I"$out" "hosts/cpp/$1.cpp" "$out/libsteel.a" -pthread \
    -o "$out/$1"
}

compile steel_test
"$out/steel_test"

# Whatever else could be taken for a count of pieces has to be refused by the compiler.
for type in double 'std::atomic<std::size_t>'; do
  printf '#include <atomic>\n#include "steel.hpp"\n%s\n' \
    "void f(const steel::Model &model, $type &number) { model.extract({number, 1}); }" \
    > "$out/misuse.cpp"
  if c++ -std=c++17 -fsyntax-only -I"$out" -Ihosts/cpp "$out/misuse.cpp" 2> "$out/message"; then
    echo "a $type was taken for a count of pieces" >&2
    exit 1
  fi
  grep -q "a record's number is an integer" "$out/message"
done

compile lift
for piece in '1Beam$0000000000000001' '#100'; do
  "$out/lift" examples/stand.ifc tables/ifc.txt "$piece" > "$out/extract"
  cmp "$out/extract" examples/lift-b1.ifc
done

# Takes the exit code and the message that are expected, and then the caller's arguments.
refuses() {
  expected="$1 $2"
  shift 2
  code=0
  "$out/lift" "$@" > "$out/extract" 2> "$out/message" || code=$?
  found="$code $(cat "$out/message")"
  if [ "$found" != "$expected" ] || [ -s "$out/extract" ]; then
    echo "expected \"$expected\" and no extract, but found \"$found\"" >&2
    exit 1
  fi
}

refuses 2 'usage: lift MODEL TABLE PIECE... > EXTRACT' examples/stand.ifc tables/ifc.txt
refuses 1 "lift: the model has no piece 'B9'" examples/stand.ifc tables/ifc.txt '#100' B9
refuses 1 "lift: #10x isn't a record's number" examples/stand.ifc tables/ifc.txt '#10x'
refuses 1 'lift: nowhere.ifc: No such file or directory' nowhere.ifc tables/ifc.txt '#100'
refuses 1 'lift: tables: Is a directory' examples/stand.ifc tables '#100'

compile stadium_test
"$out/stadium_test" 200000
