#!/bin/sh
# Traces every command's system calls, to see that none opens, changes or moves an advice file.
# Unlike the claims in src/main.stet, this also covers what the libraries and the runtime do.
set -eu

if ! strace -o /dev/null true 2> /dev/null; then
  echo "strace can't run here" > "$SKIP_FILE"
  exit 0
fi

mkdir -p s/a/b s/b/c outside
for folder in s s/a s/a/b s/b/c outside; do echo text > "$folder/advice"; done
ln -s ../../outside/advice s/a/advice-link
ln -s ../../outside s/b/advice-folder

# With -y, a file that's opened through a link shows up under its own name too.
opens_advice() {
  strace -f -y -e trace=/open -o trace "$@" > /dev/null || { echo "$* failed"; exit 1; }
  grep advice trace
}

snapshot() { find s outside ! -type d ! -name .shelf-labels.json -printf '%p %i %s %C@\n' | sort; }

opens_advice cat s/a/advice > /dev/null || { echo "the trace doesn't show what's opened"; exit 1; }

snapshot > before
for command in 'label kind a b' 'ignore c' 'unlabel c' 'join a c' 'split c' 'within a c' survey \
    'find a' 'find -0' browse 'browse a --by kind' scattered 'scattered b' \
    'browse --for a' 'detach c'; do
  if opens_advice "$PROGRAM" s $command; then echo "$command opened an advice file"; exit 1; fi
done

snapshot | diff before -
