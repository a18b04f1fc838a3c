#!/bin/sh
set -e
# Builds the library, and runs the C++ programs against it. It runs in the package's folder.

stet build --lib c motion.stet -o dist/c
(cd dist/c && cc -O2 -c motion_rt.c motion_try.c)

compile() {
  name=$1
  shift
  c++ -std=c++20 -O1 -Wall -Wextra -Werror "$@" -Idist/c "hosts/cpp/$name.cpp" \
    dist/c/motion_rt.o dist/c/motion_try.o dist/c/libmotion.a -pthread -o "dist/$name"
}

compile tests
dist/tests
