// Lemmas for src/rows.stet.

part of rows

proof fn doubling_is_undone(text: [u8]) {
  claim text.replace(['"'], ['"', '"']).replace(['"', '"'], ['"']) == text
  decreases text.size

  if text.find_bytes(['"']) is some(at) {
    doubling_is_undone(text[at + 1..])
    rest = text[at + 1..].replace(['"'], ['"', '"'])
    doubled = text[..at] + ['"', '"'] + rest
    prove every k in 0..at { text[k] != '"' } by { prove not appears_at(text, ['"'], k) }
    prove appears_at(doubled, ['"', '"'], at)
    prove doubled.find_bytes(['"', '"']) == at
    prove doubled[at + 2..] == rest and doubled[..at] == text[..at]
  } else {
    prove every k in 0..text.size { text[k] != '"' } by { prove not appears_at(text, ['"'], k) }
    prove text.find_bytes(['"', '"']) is none
  }
}
