// The reference sequence, which the caller reads from its own files.

import ./letters { are_codes, find_non_dna, is_code }

// The reference's contigs, by name. It has its own copy of their letters, and threads can share it.
pub type Reference { contigs: Map<Text, List<u8>> }
  claim every _, letters in @contigs { are_codes(letters) }

// Why a contig wasn't added. A position counts from 1.
pub type ContigProblem = repeated_name(Text) | not_dna(contig: Text, position: Size)

ContigProblem is Shown {
  fn text(self) -> Text {
    match self {
      :repeated_name(name) => "the reference already has a contig named {name}"
      :not_dna(contig, position) => "position {position} of {contig} isn't a DNA letter"
    }
  }
}

export fn Reference.new() -> Reference {
  claim every name: Text { result.contig(name) is none }

  Reference { contigs: Map() }
}

// Adds a whole contig, in upper or lower case, with no line breaks.
export fn Reference.add_contig(edit self, name: Str, letters: [u8]) fails ContigProblem {
  claim succeeds
    == ((old self).contig(name) is none
      and every letter in letters { is_code(letter.upper_ascii()) })
  claim if succeeds {
    @contig(name) is some(held) and held == letters.upper_ascii()
  }

  claim every other: Text { other == name or @contig(other) == (old self).contig(other) }
  claim if fails { identical(self, old self) }

  if @contigs.has(name) { fail :repeated_name(name) }
  if find_non_dna(letters) is some(at) { fail :not_dna(contig: name, position: at + 1) }
  @contigs[name] = letters.upper_ascii()
}

// Returns a contig's letters, in upper case.
pub fn Reference.contig(self, name: Str) -> [u8]? {
  claim if result is some(letters) { are_codes(letters) }

  letters = try @contigs.get(name)
  letters[..]
}
