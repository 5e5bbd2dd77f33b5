#!/bin/sh
# Tries the built program on what only a real disk has: links, pipes, raw names, groups and modes.
set -eu

# Compares standard input with the arguments, which are a printf format and its values.
expect() {
  cat > actual
  printf "$@" | cmp -s - actual || { echo "expected $*, but got: $(cat actual)"; exit 1; }
}

legacy=$(printf 'Hu\325')  # This is Huế in TCVN3, which isn't UTF-8.
mkdir -p s/Huế "s/$legacy" outside
touch s/Huế/a "s/$legacy/b" outside/secret
mkfifo s/Huế/pipe
ln -s .. s/Huế/loop
ln -s ../../outside s/Huế/out
ln -s s alias

# Links are listed but not followed, and a pipe is neither listed nor opened.
"$PROGRAM" s find Huế | expect 's/Huế/a\ns/Huế/loop\ns/Huế/out\n'

# The shelf itself may be a link, and a name that isn't UTF-8 comes back as it was.
"$PROGRAM" alias/ find -0 "$legacy" | expect 'alias/%s/b\0' "$legacy"

# Shelves can share their labels through a link.
mkdir other
"$PROGRAM" other join Huế Hue > /dev/null
ln -s ../other/.shelf-labels.json s/.shelf-labels.json
"$PROGRAM" s label tỉnh Hue | expect 'Hue: labelled tỉnh, listed under Huế\n'
"$PROGRAM" s browse Hue |
  expect 'Huế: 3 documents\n\nDocuments\n  Huế/a\n  Huế/loop  (link)\n  Huế/out  (link)\n'

# A new labels file gets its folder's group and permissions. Only root can try any group.
for modes in 2775:664 775:664 777:666 770:660 700:600; do
  for mask in 000 022 077; do
    top=top-$modes-$mask
    mkdir "$top"
    if [ "$(id -u)" = 0 ]; then chgrp 50 "$top"; fi
    chmod "${modes%:*}" "$top"
    (umask $mask && "$PROGRAM" "$top" label tỉnh Huế > /dev/null)
    stat -c '%a %g' "$top/.shelf-labels.json" | expect '%s %s\n' "${modes#*:}" "$(stat -c %g "$top")"
  done
done
