// Reads the project's files while other people may be saving them.
import file_details
import io
import ./files { FileId }
import ./project

pub type Reading = contents(List<u8>) | missing | unreadable(Text)

pub fn list(folder: Path) -> List<FileId> { io.list_names(folder).filter_map(FileId.of) }

pub fn path_of(folder: Path, file: FileId) -> Path { "{folder}/{file.file_name()}" }

pub fn read(folder: Path, file: FileId) -> Reading {
  {
    // The kernel can't say whether a link is open for writing, so ask about the file itself.
    path = file_details.resolve_inside(folder, file.file_name(), :follow)

    // A file that's being overwritten in place can be half old and half new, and still parse. The
    // writer may have come before the read or during it.
    was_open = io.is_open_for_writing(path) == true
    contents = file_details.open_regular_file(path).read_all()
    is_open = was_open or io.is_open_for_writing(path) == true
    if is_open { :unreadable("it's still being written") } else { :contents(contents) }
  } catch e {
    if e.reason is not :missing { return :unreadable("{e.reason}") }
    if is_link(path_of(folder, file)) {
      :unreadable("it's a link that leads nowhere")
    } else {
      :missing
    }
  }
}

fn is_link(path: Path) -> Bool {
  _ = file_details.link_target(path) catch _ { return false }
  true
}
