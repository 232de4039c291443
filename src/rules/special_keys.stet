// Which fields never give one alternative's list to another. The keys are listed apart from the
// code's, so that one slip can't change both.

import ../header { Declaration }
import ./values { never_shares_a_list }

pub spec fn keeps_reserved_lists_apart(
  info_fields: Map<Text, Declaration>,
  format_fields: Map<Text, Declaration>,
) -> Bool {
  (every key in ["AC", "AF", "AD", "ADF", "ADR", "CIGAR", "SVLEN"] {
    has_number(info_fields, key) and never_shares_a_list(info_fields[key])
  })
    and every key in ["EC", "AD", "ADF", "ADR", "GL", "GP", "PL", "PP"] {
      has_number(format_fields, key) and never_shares_a_list(format_fields[key])
    }
}

pub spec fn keeps_structural_lists_apart(info_fields: Map<Text, Declaration>) -> Bool {
  every key in [
    "CIPOS", "CIEND", "CILEN", "CN", "CICN", "MATEID", "MEINFO", "METRANS", "RUS", "RUL", "RUC",
    "RB", "CIRUC", "CIRB", "RUB",
  ] {
    if info_fields.get(key) is some(declared) and declared.number is :varying {
      never_shares_a_list(declared)
    }
  }
}

pub spec fn has_number(fields: Map<Text, Declaration>, key: Str) -> Bool {
  fields.get(key) is some(declaration) and declaration.number is not :varying
}
