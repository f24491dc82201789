#!/bin/sh
# README.md's first program has to be the example, and to print what README.md shows. Its other
# samples have to run, with the names that README.md says they use.
set -e
mkdir -p tmp
work=$(mktemp -d tmp/readme.XXXXXX)
trap 'rm -rf "$work"' EXIT

# Prints the fenced block that has this language and this number, counting from 1.
block() {
  awk -v fence="\`\`\`$1" -v wanted="$2" '
    $0 == "```" { inside = 0 }
    inside { print }
    $0 == fence && ++count == wanted { inside = 1 }
  ' README.md
}

block stet 1 | diff - examples/tic_tac_toe.stet
stet build examples/tic_tac_toe.stet -o "$work/example"
"$work/example" > "$work/printed"
block text 1 | diff - "$work/printed"

samples=$(seq 2 "$(grep -c '^```stet$' README.md)")
{
  echo 'import io'
  block stet 1 | sed '/^fn main/,$d'
  for number in $samples; do
    echo "fn sample_$number(take network: Network, start: [u8], take rng: random.Rng) {"
    block stet "$number" | sed 's/^./  &/'
    echo '}'
  done

  echo 'fn main() {'
  echo '  network = train()'
  for number in $samples; do
    echo "  sample_$number(network, network.shape.empty_position(), random.new(1))"
  done
  echo '}'
} > "$work/samples.stet"

stet build "$work/samples.stet" -o "$work/samples"
(cd "$work" && ./samples) > "$work/printed"
grep -qx 26067 "$work/printed"
