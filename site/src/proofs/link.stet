// A link gives your friend exactly your street.
part of link

// Every street that can be played meets the first condition.
pub proof fn reads_back(made: Design) {
  require made.fault() is none and unicode.trim(made.name) == made.name
  require write(made) returns _
  claim read(write(made)) succeeds and read(write(made)) == made

  spec written = parts_of(made)

  codec.hex_digits_match_bytes(made.name)
  prove every part in written { not part.has('.') }
  splits_as_joined(written)

  spec parts = write(made).split('.').list()

  prove parts.size == written.size and every i, part in written { parts[i] == part }
  prove parts[0] == "1" and parts[1] == codec.hex(made.name) and parts[parts.size - 1] == "end"
  prove every i, yard in made.layout { parts[i + 2] == write_yard(yard) }

  spec codes = parts[2..parts.size - 1]

  prove every i, code in codes {
    if read_yard(code) returns yard { yard == made.layout[i] }
  }

  prove if read_layout(codes) returns layout { layout == made.layout }
  prove if read_parts(parts) returns again { again == made }
}

proof fn splits_as_joined(words: [Text]) {
  require words.size > 0 and every word in words { not word.has('.') }
  claim words.join(".").parts('.').size == words.size
  claim every i, word in words { words.join(".").parts('.')[i] == word }

  spec last = words[words.size - 1]

  parts_join([], '.', last)
  if words.size > 1 {
    splits_as_joined(words[..words.size - 1])
    prove words.join(".") == words[..words.size - 1].join(".") + "." + last
    parts_join(words[..words.size - 1].join("."), '.', last)
  }
}
