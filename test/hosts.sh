#!/bin/sh
# Builds the crate, and runs the Rust caller and its tests. It runs in the package's folder.
set -eu

stet build --lib rust bamboo.stet -o dist/rust
cargo test --offline --quiet --manifest-path hosts/rust/Cargo.toml
printed=$(cargo run --offline --quiet --manifest-path hosts/rust/Cargo.toml)

# It sums up three layouts, and then one without a tie.
for line in "weakest pole" "verdict" "most used"; do
  [ "$(echo "$printed" | grep -c "^  $line: ")" = 4 ]
done
