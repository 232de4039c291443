// Rewrites VCF rows in one standard form.
