// Rewrites VCF rows in one standard form.

import ./src/reference
