// The letters of DNA.

// The four bases, N, and IUPAC's other ambiguity codes, which some assemblies have.
const dna_letters = ascii_set("ACGTNRYSWKMBDHVacgtnryswkmbdhv")

pub fn find_non_dna(text: [u8]) -> Size? { text.find_where(letter => not dna_letters.has(letter)) }

pub fn is_dna(text: [u8]) -> Bool { not text.is_empty() and find_non_dna(text) is none }
