#!/bin/sh
# Times the first release of new programs that use the package, with no cache. It fails if one takes
# over twice as long as proving all of the package's own claims. Run it from the project's top, on
# an idle machine.
set -eu

package=$PWD
folder=$(mktemp -d)
trap 'rm -rf "$folder"' EXIT

new_program() {
  cd "$(mktemp -d "$folder/XXXXXX")"
  stet new . tool empty > /dev/null
  stet add "$package" local/crpow > /dev/null
}

# Takes a title and a command, and sets `seconds` to the command's time.
timed() {
  title=$1
  shift
  start=$(date +%s)
  if ! "$@" > "$folder/report" 2>&1; then
    tail "$folder/report" >&2
    echo "$title: failed after $(($(date +%s) - start)) s" >&2
    exit 1
  fi

  seconds=$(($(date +%s) - start))
  echo "$title: $seconds s"
}

# Takes a title, and the program on standard input.
release() {
  new_program
  cat > src/main.stet
  timed "$1" timeout "$limit" stet release --fresh
}

new_program
timed "The package's own claims" stet prove deps --fresh
limit=$((2 * seconds))

gamma='import local/crpow

fn gamma(xs: [F32]) -> List<F32> {
  claim result.size == xs.size

  xs.map(x => crpow.pow(x, 2.2).value())
}

fn main() { Console.print("{gamma([F32(Env.args().size)])}") }'

echo "$gamma" | release "A claim on a list's size"
echo "$gamma" | grep -v claim | release "No claim"
