// The keys whose values VCF ties to alleles, whatever a header says of them. A reserved field, such
// as AD, has a standard Number to split it by. A structural field, such as CIPOS, has none.

import ./header { Declaration, Number }
import ./rules/special_keys as rules

// Takes the declarations that a header's lines give.
pub fn mark_special_keys(
  edit info_fields: Map<Text, Declaration>,
  edit format_fields: Map<Text, Declaration>,
) {
  claim rules.keeps_reserved_lists_apart(info_fields, format_fields)
  claim rules.keeps_structural_lists_apart(info_fields)

  mark_reserved(edit info_fields, ["AC", "AF", "CIGAR", "SVLEN"], :per_alternative)
  mark_reserved(edit info_fields, ["AD", "ADF", "ADR"], :per_allele)
  mark_reserved(edit format_fields, ["EC"], :per_alternative)
  mark_reserved(edit format_fields, ["AD", "ADF", "ADR"], :per_allele)
  mark_reserved(edit format_fields, ["GL", "GP", "PL", "PP"], :per_genotype)
  mark_structural(edit info_fields, [
    "CIPOS", "CIEND", "CILEN", "CN", "CICN", "MATEID", "MEINFO", "METRANS", "RUS", "RUL", "RUC",
    "RB", "CIRUC", "CIRB", "RUB",
  ])
}

// Marks fields that VCF reserves, and gives them their standard Number where the header leaves it
// open. Files from before VCF 4.2 had no R, and say Number=. for AD. Copying that to every record
// would give the first alternative's reads to the others.
fn mark_reserved(edit fields: Map<Text, Declaration>, keys: [Str], number: Number) {
  claim every key: Text {
    given = (old fields).get(key)
    fields.get(key)
      == if keys.has(key) {
        Declaration {
          number: if rules.has_number(old fields, key) { (old fields)[key].number } else { number },
          value_type: given?.value_type else :string,
          is_allele_specific: true,
        }
      } else {
        given
      }
  }

  for key in keys {
    edit declaration = fields.get_or_insert(key, Declaration { number, value_type: :string })
    if declaration.number is :varying { declaration.number = number }
    declaration.is_allele_specific = true
  }
}

// Marks fields of structural variants where they have Number=., and leaves that open. How many
// values an alternative has in them varies, with VCF's version or with the row's other fields.
fn mark_structural(edit fields: Map<Text, Declaration>, keys: [Str]) {
  claim every key: Text {
    given = (old fields).get(key)
    fields.get(key)
      == if keys.has(key) and given is some(declared) and declared.number is :varying {
        Declaration { ..declared, is_allele_specific: true }
      } else {
        given
      }
  }

  for key in keys {
    edit declaration = fields.get(key) else continue
    if declaration.number is :varying { declaration.is_allele_specific = true }
  }
}
