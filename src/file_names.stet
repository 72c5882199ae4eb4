// Gives each plan's name a file of its own.
//
// A name such as "roll 12/7" has a slash, which a file's can't, so that's written as %2F. To make
// room for it, %2F is written as %252F, that as %25252F, and so on. Any other % is left alone, so
// every NAME.json stands for some name, even one that was renamed by hand.

const extension = ".json"

pub fn for_plan(name: Str) -> Text {
  claim result == escaped(name) + extension
  claim not result.bytes.has('/')

  var file = List<u8>()
  for at, byte in name.bytes {
    invariant file + escaped(name.bytes[at..]) == escaped(name)

    match byte {
      '/' => file.extend("%2F")
      '%' if starts_with_slash_code(name.bytes[at + 1..]) => file.extend("%25")
      else => file.push(byte)
    }
  }

  (file.into_text() else panic("only ASCII was changed")) + extension
}

// Returns the name of the plan that a file holds, or none if it isn't a plan's file.
pub fn plan_in(file: Str) -> Text? {
  claim (result is none) == (file.strip_suffix(extension) is none)
  claim if result is some(name) { name == unescaped(file.bytes[..file.size - extension.size]) }

  stem = try file.strip_suffix(extension)
  var name = List<u8>(), rest = stem.bytes
  while not rest.is_empty() {
    invariant name + unescaped(rest) == unescaped(stem)

    (byte, size): (u8, Int) = match rest {
      ['%', '2', 'F', ..] => ('/', 3)
      ['%', '2', '5', ..] if starts_with_slash_code(rest[3..]) => ('%', 3)
      else => (rest[0], 1)
    }

    name.push(byte)
    rest = rest[size..]
  }

  name.into_text() else panic("only ASCII was changed")
}

// Returns whether the bytes begin with 2F, after any number of 25s.
fn starts_with_slash_code(bytes: [u8]) -> Bool {
  claim result == has_slash_code(bytes)

  var rest = bytes
  while rest is ['2', '5', ..] { rest = rest[2..] }

  rest is ['2', 'F', ..]
}

spec fn has_slash_code(bytes: [u8]) -> Bool {
  bytes is ['2', 'F', ..] or bytes is ['2', '5', ..] and has_slash_code(bytes[2..])
}

spec fn escaped(name: [u8]) -> [u8] {
  claim not result.has('/')

  match name {
    [] => []
    ['/', ..] => ['%', '2', 'F'] + escaped(name[1..])
    ['%', ..] if has_slash_code(name[1..]) => ['%', '2', '5'] + escaped(name[1..])
    else => [name[0]] + escaped(name[1..])
  }
}

spec fn unescaped(stem: [u8]) -> [u8] {
  match stem {
    [] => []
    ['%', '2', 'F', ..] => ['/'] + unescaped(stem[3..])
    ['%', '2', '5', ..] if has_slash_code(stem[3..]) => ['%'] + unescaped(stem[3..])
    else => [stem[0]] + unescaped(stem[1..])
  }
}

// Two names never share a file.
pub proof fn names_are_kept_apart(a: Str, b: Str) {
  claim if for_plan(a) returns first and for_plan(b) returns second {
    (first == second) == (a == b)
  }

  unescaping_undoes_escaping(a)
  unescaping_undoes_escaping(b)
}

// A plan is listed under the name that it was saved with.
pub proof fn a_name_reads_back(name: Str) {
  claim if for_plan(name) returns file and plan_in(file) returns listed {
    listed is some(text) and text == name
  }

  unescaping_undoes_escaping(name)
}

proof fn unescaping_undoes_escaping(name: [u8]) {
  claim unescaped(escaped(name)) == name

  if not name.is_empty() {
    unescaping_undoes_escaping(name[1..])
    escaping_keeps_slash_code(name[1..])
  }
}

proof fn escaping_keeps_slash_code(name: [u8]) {
  claim has_slash_code(escaped(name)) == has_slash_code(name)

  if name is ['2', '5', ..] { escaping_keeps_slash_code(name[2..]) }
}
