#!/bin/sh
# Proves and runs README.md's example in a project of its own. A project that imports this package
# proves some of its claims again, without proofs/found/, so a proof can pass here and fail there.
set -eu

package=$PWD
folder=$(mktemp -d)
trap 'rm -rf "$folder"' EXIT

stet new "$folder/importer" tool empty
cd "$folder/importer"
stet add "$package" local/causes
awk '/^```/ { is_code = ($0 == "```stet"); next } is_code' "$package/README.md" > src/main.stet

stet prove --thorough
stet run src/main.stet > "$folder/printed"
diff - "$folder/printed" <<END
0.66, worth 21819 samples
fan=broken, alarm=ringing
0.10
fan=fine, alarm=ringing
END
