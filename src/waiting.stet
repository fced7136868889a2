// What has to wait for a new file, which the project lacks until it has a good version.
import ./files { FileId }
import ./fit { Job }
import ./font_choice { requested_font }
import ./project { Combination, Project }
import ./recheck { job_of }

// Says whether a search for this combination's font, letters or text gets as far as one of the new
// files. Whatever is found sooner is certain, whatever those files turn out to say.
pub fn leads_to(project: Project, combination: Combination, new_files: Set<FileId>) -> Bool {
  if new_files.is_empty() { return false }  // This only saves the search.

  // If its language or its box is gone, no other file can bring it back.
  job = job_of(project, combination) else return false
  (font_sought(job) is some(font) and new_files.has(font))
    or (language_sought(project, combination, job) is some(language) and new_files.has(language))
}

// The font with no file that the search for the job's letters ended at.
fn font_sought(job: Job) -> FileId? {
  // Missing text or values are the only problem, whatever any font says.
  if job.wording is not :found(_) { return none }

  // With no metrics, it's the chosen font itself that has no file.
  name = if job.metrics is some(metrics) { try metrics.absent } else { job.font }
  FileId { kind: :font, name }
}

// The fallback that would be asked after the last language in the chain, if there's still something
// to ask it. In a circle that's one which the project has, and so it isn't new.
fn language_sought(project: Project, combination: Combination, job: Job) -> FileId? {
  chain = project.chain(combination.language)

  // A farther language can't overrule the text, the values or the font that a nearer one gives. But
  // if none asks for a font, it could still replace the box's.
  is_settled = job.wording is :found(_)
    and requested_font(project, chain, combination.spot, job.box) is not none
  if is_settled { return none }

  FileId { kind: :language, name: try project.lineage(chain).last()?.fallback }
}

// Says whether another file names this one as a fallback or a font.
pub fn refers_to(project: Project, file: FileId) -> Bool {
  match file.kind {
    :language => project.languages.any((_, language) => language.fallback == file.name)
    :font => project.layouts.any((_, layout) => layout.names_font(file.name))
      or project.fonts.any((_, font) => font.fallback == file.name)
      or project.languages.any((_, language) => {
        language.replacements.any((font, other) => font == file.name or other == file.name)
      })
    :layout => false
  }
}
