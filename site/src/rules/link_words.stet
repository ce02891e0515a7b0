// A link gives both the notes and the settings as words with dots between them. This is what their
// proofs share.

// An address carries these as they are, so nothing has to be escaped.
pub spec fn is_in_a_word(byte: u8) -> Bool { byte is 'a'..='z' | '0'..='9' | '-' | '_' }

pub proof fn words_split_back(words: [Text]) {
  require every word in words { not word.has('.') }
  claim words.size == 0 or words.join(".").parts('.') == words

  if words.size > 1 { words_split_back(words[..words.size - 1]) }
}

pub proof fn words_read_back<T: Exact>(words: [Text], items: [T], read_word: fn(Text) -> T?) {
  require words.size == items.size
  require every at in 0..words.size { read_word(words[at]) == items[at] }
  claim words.filter_map(read_word) == items

  if words.size > 0 {
    words_read_back(words[..words.size - 1], items[..items.size - 1], read_word)
  }
}
