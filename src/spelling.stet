// Says when two spellings are the same name, and refuses a name that's spelled in a second way.
import unicode
import ./input_error { Mistake }

const dot_above = '\u{307}'

pub type Kind = feature | axis

type Mention { line: Int, name: Text }

// The names that a file has used so far.
pub type Names {
  first_mentions: Map<Text, Mention>,           // By each name's appearance.
  spellings: Map<(Kind, Text), List<Mention>>,  // First mentions, by kind and rough key.
}
  // No name is on record in two spellings.
  claim every kind: Kind, one: Text, other: Text {
    if @has(kind, one) and @has(kind, other) { is_consistent(one, other) }
  }

pub fn Names.new() -> Names { Names { first_mentions: Map(), spellings: Map() } }

pub spec fn Names.has(self, kind: Kind, name: Str) -> Bool {
  @spellings.get((kind, rough_key(name))) is some(similar)
    and any mention in similar { mention.name == name }
}

// The two are spelled exactly alike, or else differ in more than case.
pub spec fn is_consistent(one: Str, other: Str) -> Bool {
  one == other or not is_same_name(one, other)
}

// Records that the line uses a name. It fails if that's an earlier name in another spelling.
pub fn Names.add(edit self, line: Int, kind: Kind, name: Str) {
  claim if succeeds { @has(kind, name) }

  // No name is forgotten.
  claim every any_kind: Kind, other: Text {
    if (old self).has(any_kind, other) { @has(any_kind, other) }
  }

  @check_lookalike(line, name)
  @check_case(line, kind, name)
}

// A lookalike would pass for another feature, and the real one wouldn't get its dimension or hold.
fn Names.check_lookalike(edit self, line: Int, name: Str) {
  first = @first_mentions.get_or_insert(appearance(name), Mention { line, name })
  if first.name != name {
    fail Mistake {
      message: "{name} looks like {first.name} on line {first.line}, "
        + "but is typed with other characters",
    }
  }
}

// A stray capital would do the same harm. But an axis and a feature may differ only in case.
fn Names.check_case(edit self, line: Int, kind: Kind, name: Str) {
  edit similar = @spellings.get_or_insert((kind, rough_key(name)), [])
  if similar.any(earlier => earlier.name == name) { return }
  if similar.first_where(earlier => is_same_name(earlier.name, name)) is some(first) {
    fail Mistake {
      message: "{kind.name} {name} differs only in case from {first.name} on line {first.line}",
    }
  }

  similar.push(Mention { line, name })
}

// Leaves out invisible characters, and has one form for each letter. Case and accents still count.
fn appearance(name: Str) -> Text {
  unicode.nfkc(unicode.split_where(name, char => unicode.is_default_ignorable(char)).join(""))
}

// Whether the two have the same appearance, apart from upper and lower case.
fn is_same_name(one: Str, other: Str) -> Bool {
  if rough_key(one) != rough_key(other) { return false }
  (ones, others) = (forms_of_i(one), forms_of_i(other))
  ones.size == others.size and every at, form in ones { (form - others[at]).abs() <= 1 }
}

// Every spelling of a name has the same key. So do names that differ only in the dot on an i.
fn rough_key(name: Str) -> Text {
  folded = unicode.nfd(unicode.fold_full(unicode.nfd(appearance(name))))
  folded.replace("ı", "i").replace("i{dot_above}", "i")
}

// Turkish pairs ı with I and i with İ, where other alphabets pair I with i, so no key can settle
// these. Each gets its position in `ı I i İ`, where only neighbors are two cases of one letter.
fn forms_of_i(name: Str) -> List<Int> {
  chars = unicode.nfd(appearance(name)).char_list()
  var forms = List<Int>()
  for at, char in chars {
    form = ['ı', 'I', 'i'].find(char) else continue
    forms.push(if chars.get(at + 1) == dot_above { form + 2 } else { form })
  }

  forms
}
