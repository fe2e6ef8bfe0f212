#!/bin/sh
# Builds the library, and tests it from C++. It runs in the package's folder.
set -eu

out=tmp/hosts
stet build --lib c pageturns.stet -o $out
cc -O2 -c $out/pageturns_try.c -o $out/pageturns_try.o

compile() {
  c++ -std=c++17 -O2 -Wall -Wextra -Werror -I$out "hosts/cpp/$1.cpp" \
    $out/pageturns_try.o $out/libpageturns.a -pthread -o "$out/$1"
}

compile tests
$out/tests

# Prints README.md's first block of code in the given language.
readme_block() { sed "1,/^\`\`\`$1\$/d" README.md | sed '/^```$/,$d'; }

readme_block cpp | diff - hosts/cpp/example.cpp
compile example
$out/example > $out/example.txt
readme_block text | diff - $out/example.txt

compile demo
$out/demo > $out/demo.txt
diff hosts/cpp/demo.txt $out/demo.txt

# This one has spare pages, and says what to draw on them.
$out/demo 32 > $out/demo_32.txt
diff hosts/cpp/demo_32.txt $out/demo_32.txt

# With pages to spare, all that the demo gives up is an even pace.
about_pace='lingers on|hurries past|No line falls'
for pages in $(seq 13 64); do
  $out/demo "$pages" > $out/roomy.txt
  if sed '1,/^Compromises: /d' $out/roomy.txt | grep -Ev "$about_pace"; then
    echo "The demo gives up a request in $pages pages." >&2
    exit 1
  fi
done

status=0
$out/demo 4 2> $out/refusal.txt || status=$?
test $status = 1
test "$(cat $out/refusal.txt)" = "The story needs at least 7 pages."
