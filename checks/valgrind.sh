# Helps a script that needs valgrind. Source this first, from the top of the package. If valgrind
# isn't installed, the script ends here as skipped.
if ! command -v valgrind >/dev/null; then
  echo "valgrind isn't installed" >"${SKIP_FILE:-/dev/stderr}"
  exit 0
fi

# Runs a built program with its arguments, and prints how many instructions it took. Scripts run
# side by side, so each program's counts go to a file of its own.
count_instructions() {
  valgrind --quiet --tool=callgrind --callgrind-out-file="$1.out" "$@" >/dev/null || return
  sed -n 's/^totals: //p' "$1.out"
}
