// Says when two spellings are the same name.
import unicode

const dot_above = '\u{307}'

// Leaves out invisible characters, and has one form for each letter. Case and accents still count.
pub fn appearance(name: Str) -> Text {
  unicode.nfkc(unicode.split_where(name, char => unicode.is_default_ignorable(char)).join(""))
}

// Whether the two have the same appearance, apart from upper and lower case.
pub fn is_same_name(one: Str, other: Str) -> Bool {
  if rough_key(one) != rough_key(other) { return false }
  (ones, others) = (forms_of_i(one), forms_of_i(other))
  ones.size == others.size and every at, form in ones { (form - others[at]).abs() <= 1 }
}

// Every spelling of a name has the same key. So do names that differ only in the dot on an i.
pub fn rough_key(name: Str) -> Text {
  folded = unicode.nfd(unicode.fold_full(unicode.nfd(appearance(name))))
  folded.replace("ı", "i").replace("i{dot_above}", "i")
}

// Turkish pairs ı with I and i with İ, where other alphabets pair I with i, so no key can settle
// these. Each gets its position in `ı I i İ`, where only neighbors are two cases of one letter.
fn forms_of_i(name: Str) -> List<Int> {
  chars = unicode.nfd(appearance(name)).char_list()
  var forms = List<Int>()
  for at, char in chars {
    form = ['ı', 'I', 'i'].find(char) else continue
    forms.push(if chars.get(at + 1) == dot_above { form + 2 } else { form })
  }

  forms
}
