#!/bin/sh
set -eu
# Builds the library for C, and runs the programs in hosts/c. It runs in the package's folder.

stet build --lib c bom.stet -o dist/c

compile() {
  cc -O2 -Wall -Wextra -Werror -iquote dist/c "hosts/c/$1.c" dist/c/libbom.a -pthread -o "dist/$1"
}

compile tests
dist/tests

compile scale
dist/scale

compile lots
dist/lots

compile growth
dist/growth

compile planner
dist/planner > dist/planner.txt
diff hosts/c/planner.txt dist/planner.txt

# README.md has one block in each of these languages: the example, its commands and its output.
shown() {
  sed -n "/^\`\`\`$1\$/,/^\`\`\`\$/p" README.md | sed '1d;$d'
}

shown c | diff - hosts/c/example.c
shown sh | sh -e > dist/example.txt
shown text | diff - dist/example.txt
