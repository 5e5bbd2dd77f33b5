# What the scripts in this folder share. Each runs in an empty folder, with the built program's path
# in $PROGRAM.

# Checks that standard input has $1 lines. $2 names the check.
expect_count() {
  count=$(wc -l)
  [ "$count" -eq "$1" ] || { echo "$2: expected $1 lines, but got $count"; exit 1; }
}
