// The letters of DNA.

// The four bases, N, and IUPAC's other ambiguity codes, which some assemblies have.
const dna_letters = ascii_set("ACGTNRYSWKMBDHVacgtnryswkmbdhv")

// The same letters for claims, in upper case, listed apart so that one slip can't change both.
pub spec fn is_code(letter: u8) -> Bool {
  letter is 'A'..='D' | 'G' | 'H' | 'K' | 'M' | 'N' | 'R'..='T' | 'V' | 'W' | 'Y'
}

pub spec fn are_codes(text: [u8]) -> Bool {
  every letter in text { is_code(letter) }
}

// Whether the text is spelled out in DNA's letters, in either case.
pub spec fn is_spelled(text: [u8]) -> Bool {
  text.size > 0 and every letter in text { is_code(letter.upper_ascii()) }
}

pub fn find_non_dna(text: [u8]) -> Size? {
  claim result == text.find_where(letter => not is_code(letter.upper_ascii()))

  text.find_where(letter => not dna_letters.has(letter))
}

pub fn is_dna(text: [u8]) -> Bool {
  claim result == is_spelled(text)

  not text.is_empty() and find_non_dna(text) is none
}
