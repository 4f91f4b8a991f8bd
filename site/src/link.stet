// The code that holds a whole street, in a link or in the browser's storage. README.md gives its
// form. That can never change, and nor can the names of the cases that it spells out.
import codec
import unicode
import ./design { Design, Fault, Layout, Place, Thing, ThingKind, Yard }
import ./neighbors { Neighbor }
import ./street { Heft, Owner }

part proofs/link

pub type Refusal = cut_short | garbled | breaks_limit(Fault) | cannot_be_won

pub fn address(made: Design) -> Href { "/?made={write(made)}" }

pub fn write(made: Design) -> Text { parts_of(made).join(".") }

fn parts_of(made: Design) -> List<Text> {
  start: List<Text> = ["1", codec.hex(made.name)]
  start + made.layout.map(write_yard) + ["end"]
}

pub fn write_layout(layout: [Yard]) -> Text { layout.map(write_yard).join(".") }

fn write_yard(yard: Yard) -> Text {
  claim read_yard(result) == yard and not result.has('.')

  var words: List<Text> = [if yard.owner is :neighbor(neighbor) { neighbor.name } else { "you" }]
  if yard.wish is some(heft) { words.push(heft.name) }
  if yard.thing is some(thing) { words.extend([thing.kind.name, thing.place.name]) }
  if yard.has_tall_fence { words.push("tall") }
  words.join("-")
}

// These can stick to the end of a link that's sent in a sentence.
const punctuation = ascii_set(` .,;:!?)]>"'`)

pub fn without_punctuation(sent: Str) -> Str {
  // A whole code comes back as it was, whatever run of punctuation follows it, or none.
  claim every size in 0..=sent.size {
    if sent.bytes[..size].ends_with(".end")
        and every i in size..sent.size { punctuation.has(sent[i]) } {
      result.bytes == sent.bytes[..size]
    }
  }

  // Nothing is dropped but punctuation after the closing word, so no link turns into another's.
  claim result == sent or (result.ends_with(".end") and sent.starts_with(result))
  claim every i in result.size..sent.size { punctuation.has(sent[i]) }

  code = sent.trim_end_chars(punctuation)
  if code.ends_with(".end") { code } else { sent }
}

// Whether the street can be won is left to a Trial.
pub fn read(code: Str) -> Design {
  claim if succeeds { result.fault() is none }

  parts = code.split('.').list()
  if not parts.has("end") { fail Refusal.cut_short }
  made = read_parts(parts) else fail Refusal.garbled
  if made.fault() is some(fault) { fail Refusal.breaks_limit(fault) }
  made
}

fn read_parts(parts: [Str]) -> Design? {
  if parts.size < 3 or parts[0] != "1" or parts[parts.size - 1] != "end" { return none }
  name = try codec.from_hex(parts[1])
  Design { name: unicode.trim(try name.utf8()), layout: try read_layout(parts[2..parts.size - 1]) }
}

fn read_layout(codes: [Str]) -> Layout? {
  claim if result is some(layout) {
    layout.size == codes.size and every i, code in codes { read_yard(code) == layout[i] }
  } else {
    any code in codes { read_yard(code) returns _ and read_yard(code) is none }
  }

  var layout = Layout()
  for code in codes { layout.push(try read_yard(code)) }
  layout
}

fn read_yard(code: Str) -> Yard? {
  words = code.split('-').list()
  owner: Owner = if words[0] == "you" { :you } else { :neighbor(try Neighbor.from_name(words[0])) }
  wish = Heft.from_name(words.get(1) else "")
  has_tall_fence = words.last() == "tall"
  from = if wish is none { 1 } else { 2 }
  to = if has_tall_fence { words.size - 1 } else { words.size }
  thing: Thing? = match words[from..to] {
    [] => none
    [kind, place] => Thing {
      kind: try ThingKind.from_name(kind),
      place: try Place.from_name(place),
    }
    else => return none
  }

  Yard { owner, wish, thing, has_tall_fence }
}
