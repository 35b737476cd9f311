# What the scripts share. It has no #! line, so it isn't run as a test itself.

# Runs replace with these arguments, and sets $code to its exit code. What it prints goes to the
# files `printed` and `errors`.
run_replace() {
  code=0
  timeout 60 "$PROGRAM" replace "$@" > printed 2> errors || code=$?
}

# Runs replace with the arguments after $1, and expects the exit code $1.
expect_replace() {
  expected_code=$1
  shift
  run_replace "$@"
  test $code = "$expected_code" && return
  echo "replace exited with $code, not $expected_code: $(cat errors)" >&2
  return 1
}
