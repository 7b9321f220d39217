#!/bin/sh
# A program that gives an operation an integer mustn't compile, and the same one with floats must.
set -eu

mkdir -p tmp
folder=$(mktemp -d tmp/operands_XXXXXX)
trap 'rm -rf "$folder"' EXIT
failures=0

# Checks a program that imports the package, and has just this formula.
compiles() {
  cat > "$folder/main.stet" <<END
import uncertain { chance, roughly, uniform }

fn main() {
  cost = roughly("cost", 800, 1200)
  rain = chance("rain", 0.3)
  percent = 15
  _ = $1
}
END
  stet check "$folder/main.stet" > "$folder/said.txt" 2>&1
}

fail() {
  echo "$1"
  failures=$((failures + 1))
}

refused() {
  if compiles "$1"; then
    fail "$1 compiles"
  elif ! grep -q "unmet-trait: .* doesn't meet the trait .uncertain.Operand" "$folder/said.txt"; then
    fail "$1 is refused for another reason: $(cat "$folder/said.txt")"
  fi
}

accepted() {
  compiles "$1" || fail "$1 is refused: $(cat "$folder/said.txt")"
}

needs_floats() {
  refused "$1"
  accepted "$2"
}

needs_floats 'cost.times(1 + 15 / 100)' 'cost.times(1.0 + 15.0 / 100.0)'
needs_floats 'cost.times(percent / 100)' 'cost.times(F64(percent) / 100.0)'
needs_floats 'cost.times(1 / 2)' 'cost.times(1.0 / 2.0)'
needs_floats 'cost.pow(1 / 3)' 'cost.pow(1.0 / 3.0)'
needs_floats 'cost.plus(1200)' 'cost.plus(1200.0)'
needs_floats 'uniform("share", 0, 1).is_above(1 / 2)' 'uniform("share", 0, 1).is_above(1.0 / 2.0)'
needs_floats 'rain.choose(1 / 2, 0.0)' 'rain.choose(1.0 / 2.0, 0.0)'
needs_floats 'rain.choose(0.0, 1 / 2)' 'rain.choose(0.0, 1.0 / 2.0)'

[ "$failures" -eq 0 ] || { echo "$failures failed"; exit 1; }
