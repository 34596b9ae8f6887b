#!/bin/sh
# Proves and runs README.md's example in a project of its own. A project that imports this package
# proves some of its claims again, without proofs/found/, so a proof can pass here and fail there.
set -eu

package=$PWD
folder=$(mktemp -d)
trap 'rm -rf "$folder"' EXIT

readme_block() {
  awk -v kind="$1" '/^```/ { is_wanted = ($0 == "```" kind); next } is_wanted' "$package/README.md"
}

stet new "$folder/importer" tool empty
cd "$folder/importer"
stet add "$package" local/causes
readme_block stet > src/main.stet

stet prove --thorough
stet run src/main.stet > "$folder/printed"
readme_block text | diff - "$folder/printed"
