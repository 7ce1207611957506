# Helps a script to use the package as a user would, from a new project outside this one. A release
# there proves the package's claims again, and can fail on one that's proved here.
#
# Source this from the top of the package.
package=$PWD
scratch=$(mktemp -d)
trap 'rm -rf "$scratch"' EXIT
status=0

# A user's first try gets no help from this machine's earlier proofs.
export STET_CACHE="$scratch/cache"

# Proving takes every core, and mustn't slow the scripts that are being timed beside it.
quietly() {
  nice -n 19 "$@" >"$scratch/log" 2>&1 && return
  cat "$scratch/log"
  return 1
}

# Makes an empty `tool` or `package` with the given name, adds the package to it, and goes there.
new_project() {
  project=$2
  mkdir "$scratch/$project"
  cd "$scratch/$project"
  quietly stet new . "$1" empty
  quietly stet add "$package" vm/hotpath
}

# Makes a project for the program that's on standard input.
new_program() {
  new_project tool "$1"
  cat >src/main.stet
}

# Makes a project for the library that's on standard input.
new_library() {
  new_project package "$1"
  cat >"$1.stet"
}

failed() {
  echo "$project: FAILED: $1"
  status=1
}

# Checks that a shell command passes, and prints just what's expected.
expect_output() {
  output=$(eval "$1") || { failed "$1"; return; }
  [ "$output" = "$2" ] || { failed "it printed \"$output\", and not \"$2\""; return; }
  echo "$project: passed"
}

# Checks that the program is released, and what it then prints.
expect_release() {
  quietly stet release || { failed "it wasn't released"; return; }
  expect_output out/main "$1"
}
