#!/bin/sh
# Builds the crate, and runs the Rust caller, its tests and the example in README.md. It runs in the
# package's folder.
set -eu

stet build --lib rust bamboo.stet -o dist/rust
cargo test --offline --quiet --manifest-path hosts/rust/Cargo.toml
printed=$(cargo run --offline --quiet --manifest-path hosts/rust/Cargo.toml)

# It sums up three layouts, and then one without a tie.
for line in "weakest pole" "verdict" "most used"; do
  [ "$(echo "$printed" | grep -c "^  $line: ")" = 4 ]
done

# The program in README.md prints just what's shown there.
block() { sed -n "/^\`\`\`$1\$/,/^\`\`\`\$/p" README.md | sed '1d;$d'; }
mkdir -p tmp/readme/src
block rust > tmp/readme/src/main.rs
sed 's/"designer"/"readme"/' hosts/rust/Cargo.toml > tmp/readme/Cargo.toml
cargo run --offline --quiet --manifest-path tmp/readme/Cargo.toml > tmp/readme/printed
block text | diff - tmp/readme/printed
