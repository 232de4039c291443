[package]
name = "finch-norm"
version = "0.1.0"
edition = "2021"

[dependencies]
stet_finch = { path = "../../dist/rust" }
