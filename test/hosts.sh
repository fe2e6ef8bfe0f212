#!/bin/sh
# Builds the library, and tests it from C++. It runs in the package's folder.
set -eu

out=tmp/hosts
stet build --lib c pageturns.stet -o $out
cc -O2 -c $out/pageturns_try.c -o $out/pageturns_try.o

compile() {
  c++ -std=c++17 -O2 -Wall -Wextra -Werror -I$out "hosts/cpp/$1.cpp" \
    $out/pageturns_try.o $out/libpageturns.a -pthread -o "$out/$1"
}

compile tests
$out/tests
