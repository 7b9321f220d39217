#!/bin/sh
# A program that gives an operation an integer mustn't compile, and the same one with floats must.
set -eu

mkdir -p tmp
folder=$(mktemp -d tmp/operands_XXXXXX)
trap 'rm -rf "$folder"' EXIT
failures=0

# Checks a program that imports the package, and has just this formula.
compiles() {
  cat > "$folder/main.stet" <<END
import uncertain { chance, roughly, uniform }

const dozen = 12

fn main() {
  cost = roughly("cost", 800, 1200)
  rain = chance("rain", 0.3)
  percent = 15
  _ = $1
}
END
  stet check "$folder/main.stet" > "$folder/said.txt" 2>&1
}

fail() {
  echo "$1"
  failures=$((failures + 1))
}

refused() {
  if compiles "$1"; then
    fail "$1 compiles"
  elif ! grep -q "unmet-trait: .* doesn't meet the trait .uncertain.Operand" "$folder/said.txt"; then
    fail "$1 is refused for another reason: $(cat "$folder/said.txt")"
  fi
}

accepted() {
  compiles "$1" || fail "$1 is refused: $(cat "$folder/said.txt")"
}

needs_floats() {
  refused "$1"
  accepted "$2"
}

needs_floats 'cost.times(1 + 15 / 100)' 'cost.times(1.0 + 15.0 / 100.0)'
needs_floats 'cost.times(percent / 100)' 'cost.times(F64(percent) / 100.0)'
needs_floats 'cost.times(1 / 2)' 'cost.times(1.0 / 2.0)'
needs_floats 'cost.pow(1 / 3)' 'cost.pow(1.0 / 3.0)'
needs_floats 'cost.plus(1200)' 'cost.plus(1200.0)'
needs_floats 'uniform("share", 0, 1).is_above(1 / 2)' 'uniform("share", 0, 1).is_above(1.0 / 2.0)'
needs_floats 'rain.choose(1 / 2, 0.0)' 'rain.choose(1.0 / 2.0, 0.0)'
needs_floats 'rain.choose(0.0, 1 / 2)' 'rain.choose(0.0, 1.0 / 2.0)'

# Prints a formula for each place where an operand goes, with a # there. The methods come from the
# source, so a new one is tried unless it's listed here as having no operand.
operand_places() {
  grep -v '(self)' uncertain.stet | sed -nE 's/^pub fn ((Quantity|Event)\.[a-z0-9_]+).*/\1/p' |
    while read -r method; do
      case $method in
        *.round | *.given | *.and_also | *.or_else) ;;
        *.sample | *.sample_until | *.is_more_likely_than) ;;
        Event.choose) echo 'rain.choose(#,0.0) rain.choose(0.0,#)' ;;
        Event.*) echo "rain.${method#*.}(#)" ;;
        Quantity.*) echo "cost.${method#*.}(#)" ;;
      esac
    done
}

places=$(operand_places)
[ "$(echo "$places" | wc -w)" -ge 14 ] || fail "some operations weren't found in uncertain.stet"

for place in $places; do
  before=${place%#*} after=${place#*#}
  for integer in 1200 percent dozen '1 / 2' '1 + percent / 100' 'Size(percent)' 'u8(percent)'; do
    refused "$before$integer$after"
  done

  for operand in 1200.0 '1.0 + F64(percent) / 100.0' cost; do accepted "$before$operand$after"; done
done

for type in u8 u16 u32 u64 i8 i16 i32 i128; do
  needs_floats "cost.times($type(percent) / 100)" "cost.times(F64($type(percent)) / 100.0)"
done

[ "$failures" -eq 0 ] || { echo "$failures failed"; exit 1; }
