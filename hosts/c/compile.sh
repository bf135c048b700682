#!/bin/sh
set -eu
# usage: hosts/c/compile.sh NAME LIB
# Compiles hosts/c/NAME.c as LIB/NAME, with the library that was built in the folder LIB.

cc -O2 -Wall -Wextra -Werror -iquote "$2" "hosts/c/$1.c" hosts/c/scenes.c hosts/c/wand.c \
  "$2/sweepcode_rt.c" "$2/libsweepcode.a" -lm -pthread -o "$2/$1"
