// Which language a message or a blank has to come from. The watcher and the complete recheck share
// the code that finds it, so comparing those two couldn't show a mistake there.
part of recheck

spec fn file_at(project: Project, language: Str, hops: Int) -> Frozen<Language>? {
  project.languages.get(try fallbacks.name_at(project.languages, language, hops))
}

spec fn message_at(project: Project, language: Str, hops: Int, id: Str) -> Frozen<Message>? {
  (try file_at(project, language, hops)).messages.get(id)
}

spec fn blank_at(project: Project, language: Str, hops: Int, name: Str) -> Frozen<Blank>? {
  (try file_at(project, language, hops)).blanks.get(name)
}

spec fn is_nearest_message(
  project: Project,
  language: Str,
  id: Str,
  message: Frozen<Message>,
) -> Bool {
  any hops: Int {
    message_at(project, language, hops, id) == message
      and every nearer in 0..hops { message_at(project, language, nearer, id) is none }
  }
}

spec fn is_nearest_blank(project: Project, language: Str, name: Str, blank: Frozen<Blank>) -> Bool {
  any hops: Int {
    blank_at(project, language, hops, name) == blank
      and every nearer in 0..hops { blank_at(project, language, nearer, name) is none }
  }
}

spec fn lacks_blank(project: Project, language: Str, name: Str) -> Bool {
  every hops: Int { blank_at(project, language, hops, name) is none }
}

// The message comes from the nearest language that has it. So does each blank, counting from the
// borrower again. Either is only said to be missing if no number of fallbacks leads to it.
spec fn is_wording(project: Project, language: Str, id: Str, wording: Wording) -> Bool {
  match wording {
    :no_text => every hops: Int { message_at(project, language, hops, id) is none }
    :undefined_blanks(names) => names.size > 0 and any message: Frozen<Message> {
      is_nearest_message(project, language, id, message) and every name: Text {
        names.has(name) == (message.blanks.has(name) and lacks_blank(project, language, name))
      }
    }
    :found(template) => is_nearest_message(project, language, id, template.message)
      and template.blanks.size == template.message.blanks.size
      and every at, name in template.message.blanks {
        is_nearest_blank(project, language, name, template.blanks[at])
      }
  }
}

spec fn is_lineage(project: Project, language: Str, lineage: [Frozen<Language>]) -> Bool {
  (every hops, file in lineage { identical(file_at(project, language, hops), some(file)) })
    and every hops: Int {
      if file_at(project, language, hops) is some(file) {
        any at in 0..lineage.size { identical(lineage[at], file) }
      }
    }
}

proof fn finds_message(project: Project, language: Str, lineage: [Frozen<Language>], id: Str) {
  require is_lineage(project, language, lineage)
  claim match find_message(lineage, id) {
    some(message) => is_nearest_message(project, language, id, message)
    none => every hops: Int { message_at(project, language, hops, id) is none }
  }
}

proof fn finds_blank(project: Project, language: Str, lineage: [Frozen<Language>], name: Str) {
  require is_lineage(project, language, lineage)
  claim match find_blank(lineage, name) {
    some(blank) =>
      is_nearest_blank(project, language, name, blank) and not lacks_blank(project, language, name)
    none => lacks_blank(project, language, name)
  }
}

// Every combination is judged on the wording that its language has or borrows.
pub proof fn borrows_from_the_nearest(project: Project, each: Combination) {
  claim (job_of(project, each) is not none) == project.has(each)
  claim if job_of(project, each) is some(job) {
    is_wording(project, each.language, each.spot.slot.message, job.wording)
  }

  (language, id) = (each.language, each.spot.slot.message)
  lineage = project.lineage(project.chain(language))
  finds_message(project, language, lineage, id)
  prove every name: Text {
    match find_blank(lineage, name) {
      some(blank) => is_nearest_blank(project, language, name, blank)
        and not lacks_blank(project, language, name)
      none => lacks_blank(project, language, name)
    }
  } by {
    finds_blank(project, language, lineage, name)
  }
}
