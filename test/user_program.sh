# For scripts to source from the project's top. It does what a user of the package does.

package=$PWD
scratch=$(mktemp -d)
trap 'rm -rf "$scratch"' EXIT

# Releases standard input as a new program with this name, and prints what the program prints.
release_and_run() (
  stet new "$scratch/$1" tool empty >&2 </dev/null
  cd "$scratch/$1"
  cat >src/main.stet
  stet add "$package" local/detours >&2
  stet release >&2
  out/main
)
