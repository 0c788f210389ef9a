#!/bin/sh
# Fails if a law or a lemma is only proved for numbers that fit a word.
#
# The prover falls back on that by itself and still passes, with just a remark in `stet prove -v`.
# The numbers in these proofs count units of 2^-225, so such a law would say almost nothing.
set -eu

remark='values that code can hold'
folder=$(mktemp -d)
trap 'rm -rf "$folder"' EXIT

# This law is limited, so it shows that the remark is still worded that way.
cat > "$folder/limited.stet" <<'END'
fn is_positive(n: Int) -> Bool { n > 0 }

pub proof fn limited(n: Int) {
  require n > 0
  claim is_positive(n)
}
END
if ! (cd "$folder" && stet prove limited.stet -v 2>&1) | grep -q "$remark"; then
  echo "The prover no longer says \"$remark\" of a limited law." >&2
  exit 1
fi

# crpow.stet imports every proof. After the gate's own `stet prove`, they're all cached.
if ! stet prove crpow.stet --thorough -v > "$folder/report" 2>&1; then
  tail "$folder/report" >&2
  exit 1
fi

if grep "$remark" "$folder/report" >&2; then
  exit 1
fi

echo "No law or lemma is limited."
