#!/bin/sh
# Adds the package to a new project, as a user would. Nothing should be reported as able to panic or
# run forever, and the README's example should print what the README says.
set -eu

package=$(pwd)
project=$(mktemp -d)
trap 'rm -rf "$project"' EXIT
cd "$project"

readme_block() { sed -n "/^\`\`\`$1\$/,/^\`\`\`\$/p" "$package/README.md" | sed '1d;$d'; }

stet new . tool empty
stet add "$package" local/uncertain > added.txt 2>&1 || { cat added.txt; exit 1; }
if grep -iE 'panic|guard|terminate|not proved' added.txt; then exit 1; fi

readme_block stet > src/main.stet
readme_block text > expected.txt
stet run src/main.stet > printed.txt
diff expected.txt printed.txt
