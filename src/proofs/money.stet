part of money

proof fn replacing_commas_drops_them(text: [u8]) {
  claim text.replace(",", "") == text.filter(byte => byte != ',')
  decreases text.size

  if text.find_bytes(",") is some(at) {
    replacing_commas_drops_them(text[at + 1..])
    prove text == text[..at] + [','] + text[at + 1..]
    prove every byte in text[..at] { byte != ',' }
    prove text[..at].filter(byte => byte != ',') == text[..at]
  } else {
    prove every byte in text { byte != ',' }
  }
}
