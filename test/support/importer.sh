# Shared by the scripts that try the package as an importer does. They start in its folder.

package=$PWD
scratch=$(mktemp -d)
trap 'rm -rf "$scratch"' EXIT

# Usage: expect_release NAME OUTPUT < SOURCE
#
# Releases the source in a project that has only added the package, and checks what it prints. An
# importer has neither proofs/found nor this machine's cache, so it has to find each proof afresh.
expect_release() (
  mkdir -p "$scratch/$1/src"
  cd "$scratch/$1"
  cat > src/main.stet
  head -n 1 "$package/package.stet" > package.stet
  stet add "$package" local/growthcode
  stet release --fresh -o out/program
  printed=$(out/program)
  if [ "$printed" != "$2" ]; then
    printf '%s printed:\n%s\ninstead of:\n%s\n' "$1" "$printed" "$2" >&2
    exit 1
  fi
)
