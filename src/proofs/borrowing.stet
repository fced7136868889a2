// Which language a message or a blank has to come from. The watcher and the complete recheck share
// the code that finds it, so comparing those two couldn't show a mistake there.
part of project

spec fn Project.file_at(self, language: Str, hops: Int) -> Frozen<Language>? {
  @languages.get(try fallbacks.name_at(@languages, language, hops))
}

spec fn Project.message_at(self, language: Str, hops: Int, id: Str) -> Frozen<Message>? {
  (try @file_at(language, hops)).messages.get(id)
}

spec fn Project.blank_at(self, language: Str, hops: Int, name: Str) -> Frozen<Blank>? {
  (try @file_at(language, hops)).blanks.get(name)
}

spec fn Project.is_nearest_message(self, language: Str, id: Str, message: Frozen<Message>) -> Bool {
  any hops: Int {
    @message_at(language, hops, id) == message
      and every nearer in 0..hops { @message_at(language, nearer, id) is none }
  }
}

spec fn Project.is_nearest_blank(self, language: Str, name: Str, blank: Frozen<Blank>) -> Bool {
  any hops: Int {
    @blank_at(language, hops, name) == blank
      and every nearer in 0..hops { @blank_at(language, nearer, name) is none }
  }
}

spec fn Project.lacks_blank(self, language: Str, name: Str) -> Bool {
  every hops: Int { @blank_at(language, hops, name) is none }
}

// The message comes from the nearest language that has it. So does each blank, counting from the
// borrower again. Either is only said to be missing if no number of fallbacks leads to it.
spec fn Project.is_wording(self, language: Str, id: Str, wording: Wording) -> Bool {
  match wording {
    :no_text => every hops: Int { @message_at(language, hops, id) is none }
    :undefined_blanks(names) => names.size > 0 and any message: Frozen<Message> {
      @is_nearest_message(language, id, message) and every name: Text {
        names.has(name) == (message.blanks.has(name) and @lacks_blank(language, name))
      }
    }
    :found(template) => @is_nearest_message(language, id, template.message)
      and template.blanks.size == template.message.blanks.size
      and every at, name in template.message.blanks {
        @is_nearest_blank(language, name, template.blanks[at])
      }
  }
}

spec fn Project.is_lineage(self, language: Str, lineage: [Frozen<Language>]) -> Bool {
  (every hops, file in lineage { identical(@file_at(language, hops), some(file)) })
    and every hops: Int {
      if @file_at(language, hops) is some(file) {
        any at in 0..lineage.size { identical(lineage[at], file) }
      }
    }
}

proof fn finds_message(project: Project, language: Str, lineage: [Frozen<Language>], id: Str) {
  require project.is_lineage(language, lineage)
  claim match find_message(lineage, id) {
    some(message) => project.is_nearest_message(language, id, message)
    none => every hops: Int { project.message_at(language, hops, id) is none }
  }
}

proof fn finds_blank(project: Project, language: Str, lineage: [Frozen<Language>], name: Str) {
  require project.is_lineage(language, lineage)
  claim match find_blank(lineage, name) {
    some(blank) =>
      project.is_nearest_blank(language, name, blank) and not project.lacks_blank(language, name)
    none => project.lacks_blank(language, name)
  }
}

// Every combination is judged on the wording that its language has or borrows.
pub proof fn borrows_from_the_nearest(project: Project, each: Combination) {
  claim (project.job(each) is not none) == project.has(each)
  claim if project.job(each) is some(job) {
    project.is_wording(each.language, each.spot.slot.message, job.wording)
  }

  (language, id) = (each.language, each.spot.slot.message)
  lineage = project.lineage(project.chain(language))
  finds_message(project, language, lineage, id)
  prove every name: Text {
    match find_blank(lineage, name) {
      some(blank) =>
        project.is_nearest_blank(language, name, blank) and not project.lacks_blank(language, name)
      none => project.lacks_blank(language, name)
    }
  } by {
    finds_blank(project, language, lineage, name)
  }
}
