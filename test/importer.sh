#!/bin/sh
# Adds the package to a new project, as a user would. Nothing should be reported as able to panic or
# run forever, and the README's examples should print what the README says. With an integer as an
# operand, the first should be refused with the error that the README quotes.
set -eu

package=$(pwd)
project=$(mktemp -d)
trap 'rm -rf "$project"' EXIT
cd "$project"

# Prints the README's block that's in this language and has this number, counting from 1.
readme_block() {
  awk -v fence="\`\`\`$1" -v wanted="$2" '
    /^```/ { inside = ($0 == fence && ++seen == wanted); next }
    inside
  ' "$package/README.md"
}

stet new . tool empty
stet add "$package" local/uncertain > added.txt 2>&1 || { cat added.txt; exit 1; }
if grep -iE 'panic|guard|terminate|not proved' added.txt; then exit 1; fi

for example in 1 2 3 4; do
  readme_block stet $example > src/main.stet
  readme_block text $example > expected.txt
  stet run src/main.stet > printed.txt
  diff expected.txt printed.txt
done

readme_block stet 1 | sed 's/plus(1200\.0)/plus(1200)/' > src/main.stet
error=$(grep -o 'error: unmet-trait: .*' "$package/README.md")
if stet run src/main.stet > refused.txt 2>&1; then echo "an integer operand compiles"; exit 1; fi
grep -qF "$error" refused.txt || { cat refused.txt; exit 1; }
