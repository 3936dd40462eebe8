#!/bin/sh
# Builds the library for C, and runs its callers. It runs in the package's folder.
set -eu

stet build --lib c wind.stet -o dist/c

compile() {
  cc -O2 -Wall -Wextra -Werror -iquote dist/c "hosts/c/$1.c" dist/c/wind_rt.c dist/c/libwind.a \
    -pthread -lm -o "dist/$1"
}

# Prints the README's block in one language.
shown() { sed -n "/^\`\`\`$1\$/,/^\`\`\`\$/p" README.md | sed '1d;$d'; }

shown c | diff - hosts/c/first_job.c
compile first_job
dist/first_job > dist/first_job.txt
shown text | diff - dist/first_job.txt

compile planner
dist/planner > dist/planner.txt
diff hosts/c/planner.expected dist/planner.txt

compile checks
dist/checks 37 23 9
dist/checks 128 96 32
dist/checks 301 255 64

compile figures
dist/figures
