[package]
name = "designer"
version = "0.1.0"
edition = "2021"

[dependencies]
stet_bamboo = { path = "../../dist/rust" }
