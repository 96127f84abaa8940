# The load scripts share these helpers. This file has no #!, so it isn't run as a test.

# write_ship FOLDER STATEMENTS...
# Makes the folder, and fills it by running the statements with the functions of ships.awk.
write_ship() (
  folder=$1
  shift
  mkdir "$folder"
  awk -v ship="$folder" "$(cat "$(dirname "$0")/ships.awk"; printf '%s\n' 'BEGIN {' "$@" '}')"
)

# run_within SECONDS ARGUMENTS...
# Runs the built program with that much processor time. Its report goes in the file `out`, and its
# exit code in $code.
run_within() {
  code=0
  (ulimit -t "$1" && shift && exec "$PROGRAM" "$@" > out) || code=$?
}

# expect_lines COUNT PATTERN
expect_lines() {
  test "$(grep -c "$2" out)" = "$1"
}
