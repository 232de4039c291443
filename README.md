# Finch Variant Records

A library for Rust programs that rewrites VCF rows in one standard form.
