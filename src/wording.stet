// Searches a language's lineage, which is its own file and then its fallbacks', for a message and
// the values of its blanks.
import ./blank { Blank }
import ./fit { Template, Wording }
import ./language { Language }
import ./message { Message }

pub fn find_message(lineage: [Frozen<Language>], id: Str) -> Frozen<Message>? {
  (try lineage.first_where(language => language.messages.has(id))).messages[id]
}

pub fn find_blank(lineage: [Frozen<Language>], id: Str) -> Frozen<Blank>? {
  (try lineage.first_where(language => language.blanks.has(id))).blanks[id]
}

// A borrowed message still uses the borrower's own blanks, so en-US can have its speeds in mph.
pub fn wording_in(lineage: [Frozen<Language>], id: Str) -> Wording {
  claim is_wording_in(lineage, id, result)

  message = find_message(lineage, id) else return :no_text
  var blanks = List<Frozen<Blank>>(), undefined = List<Text>()
  for at, name in message.blanks {
    invariant every each: Text {
      undefined.has(each) == (message.blanks[..at].has(each) and find_blank(lineage, each) is none)
    }

    invariant if undefined.is_empty() {
      blanks.size == at and every i in 0..at { find_blank(lineage, message.blanks[i]) == blanks[i] }
    }

    if find_blank(lineage, name) is some(blank) { blanks.push(blank) } else { undefined.push(name) }
  }

  if undefined.is_empty() {
    :found(Template { message, blanks })
  } else {
    :undefined_blanks(undefined)
  }
}

spec fn is_wording_in(lineage: [Frozen<Language>], id: Str, wording: Wording) -> Bool {
  message = find_message(lineage, id) else return wording is :no_text
  match wording {
    :no_text => false
    :undefined_blanks(names) => names.size > 0 and every name: Text {
      names.has(name) == (message.blanks.has(name) and find_blank(lineage, name) is none)
    }
    :found(template) => template.message == message
      and template.blanks.size == message.blanks.size
      and every at, name in message.blanks { find_blank(lineage, name) == template.blanks[at] }
  }
}
