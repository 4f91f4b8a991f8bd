// A link gives your friend exactly your street.
part of link

// Every street that can be played meets the first condition.
pub proof fn reads_back(made: Design) {
  require made.fault() is none and unicode.trim(made.name) == made.name
  require write(made) returns _
  claim read(write(made)) succeeds and read(write(made)) == made

  spec written = parts_of(made)

  // No part has a dot in it, so splitting at the dots gives the same parts back.
  codec.hex_digits_match_bytes(made.name)
  prove every part in written { not part.has('.') }

  spec parts = write(made).split('.').list()

  prove every i, yard in made.layout { parts[i + 2] == write_yard(yard) }

  spec codes = parts[2..parts.size - 1]

  prove if read_layout(codes) returns layout { layout == made.layout }
}
