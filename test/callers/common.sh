# What the release scripts share. They start at the package's top, and do just what README.md tells
# a user to. A user's release may prove some of the package's claims again, without our
# proofs/found/, and can fail where the package's own release passes.

set -eu

package=$PWD
scratch=$(mktemp -d)
trap 'rm -rf "$scratch"' EXIT

# new_project NAME KIND... enters a new project that has the package, and no earlier proofs.
new_project() {
  echo "releasing $1"
  export STET_CACHE="$scratch/$1.cache"
  cd "$scratch"
  stet new "$@" > /dev/null
  cd "$1"
  stet add "$package" art/interlock > /dev/null
}

# release_caller NAME [MUST] releases this folder's NAME.stet as a command of its own, in out/main.
# Its `must` line is only added here, since inside this project it would cover the package too.
release_caller() {
  new_project "$1" tool empty
  if [ $# -gt 1 ]; then printf '%s\n\n' "$2"; fi > src/main.stet
  sed 's|^import interlock|import art/interlock|' "$package/test/callers/$1.stet" >> src/main.stet
  stet release
}

# expect_lines PRINTED LINE...
expect_lines() {
  printed=$1
  shift
  if [ "$printed" != "$(printf '%s\n' "$@")" ]; then
    printf '%s\n' "It should have printed:" "$@" "But it printed:" "$printed"
    exit 1
  fi
}
