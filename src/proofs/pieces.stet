// What splitting and joining do to the pieces of any text.

pub proof fn pieces_lack(text: [u8], separator: u8, byte: u8) {
  require byte == separator or not text.has(byte)
  claim every piece in text.parts(separator) { not piece.has(byte) }
}

pub proof fn joined_lacks(pieces: [[u8]], separator: u8, byte: u8) {
  require byte != separator, every piece in pieces { not piece.has(byte) }
  claim not pieces.join([separator]).has(byte)
}

pub proof fn joined_splits(pieces: [[u8]], separator: u8) {
  require pieces.size > 0, every piece in pieces { not piece.has(separator) }
  claim pieces.join([separator]).parts(separator) == pieces
  decreases pieces.size

  last = pieces.size - 1
  if last > 0 { joined_splits(pieces[..last], separator) }
}
