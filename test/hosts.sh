#!/bin/sh
set -e
# Builds the library, and runs the C++ programs against it. It runs in the package's folder.

stet build --lib c motion.stet -o dist/c
(cd dist/c && cc -O2 -c motion_rt.c motion_try.c)

compile() {
  c++ -std=c++20 -O1 -Wall -Wextra -Werror -Idist/c "hosts/cpp/$1.cpp" \
    dist/c/motion_rt.o dist/c/motion_try.o dist/c/libmotion.a -pthread -o "dist/$1"
}

compile tests
dist/tests

# Prints README.md's first block in one language.
readme_block() {
  sed -n "/^\`\`\`$1\$/,\$p" README.md | sed '1d; /^```$/,$d'
}

# The example is as README.md shows it, and the commands there build it and print what it says.
readme_block cpp | diff - hosts/cpp/example.cpp
readme_block sh | sh -e > dist/example.txt
readme_block text | diff - dist/example.txt

compile pirate
dist/pirate > dist/pirate.txt
diff hosts/cpp/pirate.txt dist/pirate.txt

compile long_show
dist/long_show 60 64 1100

# A tank that holds half a second of a smaller supply, and then one that's never refilled.
dist/long_show 60 64 680 10200
dist/long_show 60 64 500 11000000

# No pose may come earlier, so every shortage takes a reduction. Half of the joints can bear them
# all, and four need help from the others.
dist/long_show 60 64 1100 0 0 32 > dist/long_show.txt
grep 'air: [1-9][0-9]* background, 0 unmarked' dist/long_show.txt
dist/long_show 60 64 1100 0 0 4 > dist/long_show.txt
grep 'air: [1-9][0-9]* background, [1-9][0-9]* unmarked' dist/long_show.txt
