# bamboo

A structural library for bamboo scaffolds, which a Rust program calls. SPEC.md says what it's for.
