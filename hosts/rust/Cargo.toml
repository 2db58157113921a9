[package]
name = "ringcheck"
version = "0.1.0"
edition = "2021"

[dependencies]
stet_restriction = { path = "../../dist/rust" }
