#!/bin/sh
# Proves the claims of src/proofs/caller.stet in a new project. Run it from the library's folder.
# It can take over a minute, since much of `settle` is proved again there.
set -eu
library="$PWD"
scratch="$(mktemp -d)"
trap 'rm -rf "$scratch"' EXIT

stet new "$scratch/caller" tool empty
cd "$scratch/caller"
stet add "$library" registrar/buyback

sed 's|^import buyback|import registrar/buyback|' "$library/src/proofs/caller.stet" > src/main.stet
printf '\nfn main() {}\n' >> src/main.stet
stet prove
