// Follows the fallbacks from one file to the next.

pub trait Borrower { next_name(self) -> Text? }

// Returns a file's name and those of the files that it borrows from, nearest first. The chain ends
// at a fallback that has no file, or that leads round in a circle.
pub fn chain<T: Borrower + Owned>(files: Map<Text, Frozen<T>>, first: Str) -> List<Text> {
  claim is_chain(files, first, result)

  var names = List<Text>(), name = Text(first)
  for _ in 0..files.size {
    invariant is_start_of_chain(files, first, names) and name_at(files, first, names.size) == name

    found = files.get(name) else break
    if names.has(name) { break }
    names.push(name)
    name = found.value.next_name() else break
  }

  proof chain_is_whole(files, first, names)
  names
}

// The name that's reached by following this many fallbacks, round any circle if need be.
pub spec fn name_at<T: Borrower + Owned>(
  files: Map<Text, Frozen<T>>,
  first: Str,
  hops: Int,
) -> Text? {
  if hops < 0 { return none }
  if hops == 0 { return Text(first) }
  (try files.get(try name_at(files, first, hops - 1))).value.next_name()
}

pub spec fn is_start_of_chain<T: Borrower + Owned>(
  files: Map<Text, Frozen<T>>,
  first: Str,
  names: [Text],
) -> Bool {
  every hops, name in names { name_at(files, first, hops) == name and files.has(name) }
}

pub spec fn is_chain<T: Borrower + Owned>(
  files: Map<Text, Frozen<T>>,
  first: Str,
  names: [Text],
) -> Bool {
  is_start_of_chain(files, first, names) and every hops: Int {
    if name_at(files, first, hops) is some(name) and files.has(name) { names.has(name) }
  }
}

// A chain is whole if it leads nowhere new, as it must once it's as long as there are files.
proof fn chain_is_whole<T: Borrower + Owned>(
  files: Map<Text, Frozen<T>>,
  first: Str,
  names: [Text],
) {
  require is_start_of_chain(files, first, names), names.all_distinct(each => each)
  require names.size == files.size or leads_nowhere_new(files, first, names)
  claim is_chain(files, first, names)

  if names.size == files.size { pigeonhole(names, each => each, files.keys()) }

  prove every hops: Int {
    if name_at(files, first, hops) is some(name) and files.has(name) { names.has(name) }
  } by {
    stays_in_chain(files, first, names, hops)
  }
}

spec fn leads_nowhere_new<T: Borrower + Owned>(
  files: Map<Text, Frozen<T>>,
  first: Str,
  names: [Text],
) -> Bool {
  if name_at(files, first, names.size) is some(next) and files.has(next) { names.has(next) }
}

proof fn stays_in_chain<T: Borrower + Owned>(
  files: Map<Text, Frozen<T>>,
  first: Str,
  names: [Text],
  hops: Int,
) {
  require is_start_of_chain(files, first, names), leads_nowhere_new(files, first, names)
  claim if name_at(files, first, hops) is some(name) and files.has(name) { names.has(name) }

  if hops > 0 {
    stays_in_chain(files, first, names, hops - 1)
    if name_at(files, first, hops - 1) is some(before) and names.find(before) is some(at) {
      prove name_at(files, first, at + 1) == name_at(files, first, hops)
    }
  }
}
