[package]
name = "drill_ring"
version = "0.1.0"
edition = "2021"

[dependencies]
stet_fieldbill = { path = "../../dist/rust" }
