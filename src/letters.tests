test "IUPAC's fifteen codes are letters in either case, and no other byte is" {
  letters = List.filled_by(256, byte => u8(byte)).filter(byte => is_dna([byte]))
  expect letters == "ABCDGHKMNRSTVWYabcdghkmnrstvwy".bytes
}

expect not is_dna("")
expect find_non_dna("ACUGU") == 2
