// Which file each log name was last seen to lead to. A file with hard links has several names.
import sorted { SortedMap }
import ./listing { FileId, is_among }

part proofs/names

const no_names: Set<Text> = Set()

internal type Names {
  files: SortedMap<Text, FileId> = SortedMap.new(),
  by_file: Map<FileId, Set<Text>> = Map(),
}
  claim @files.is_valid()
  claim every file, names in @by_file {
    not names.is_empty() and every name in names { @files.get(name) == file }
  }
  claim every name: Text {
    if @files.get(name) is some(file) { @by_file.get(file) is some(names) and names.has(name) }
  }

internal fn Names.new() -> Names {
  claim every name: Text { result.file_of(name) is none }

  Names {}
}

internal fn Names.file_of(self, name: Str) -> FileId? { @files.get(name) }

internal fn Names.has_file(self, file: FileId) -> Bool { @by_file.has(file) }

internal fn Names.names_of(self, file: FileId) -> read Set<Text> {
  claim every name: Text { result.has(name) == (@file_of(name) == file) }

  @by_file.get(file) else no_names
}

// The name to read a file through. It stays the same until it's removed.
internal fn Names.name_of(self, file: FileId) -> Text? {
  claim if result is some(name) { @file_of(name) == file } else { not @has_file(file) }

  names = try @by_file.get(file)
  names.key_at(0)
}

internal fn Names.add(edit self, name: Str, file: FileId) {
  proved require @file_of(name) is none or @file_of(name) == file
  claim every other: Text {
    @file_of(other) == if other == name { some(file) } else { (old self).file_of(other) }
  }

  claim every other: FileId {
    @has_file(other) == (other == file or (old self).has_file(other))
  }

  claim every other: FileId {
    other == file or identical(@names_of(other), (old self).names_of(other))
  }

  _ = @files.put(name, file)
  @by_file.get_or_insert(file, Set()).add(name)
}

internal fn Names.remove(edit self, name: Str) {
  claim every other: Text {
    @file_of(other) == if other == name { none } else { (old self).file_of(other) }
  }

  claim every file: FileId {
    (old self).file_of(name) == file or @has_file(file) == (old self).has_file(file)
  }

  claim every file: FileId {
    (old self).file_of(name) == file or identical(@names_of(file), (old self).names_of(file))
  }

  file = @files.remove(name) else return
  edit names = @by_file[file]
  names.swap_remove(name)
  if names.is_empty() { _ = @by_file.swap_remove(file) }
}

// Returns the names at or below `paths`, and the file of each.
internal fn Names.within(self, paths: [Text]) -> Map<Text, FileId> {
  claim every name: Text {
    result.get(name) == if is_among(name, paths) { @file_of(name) } else { none }
  }

  var found = Map<Text, FileId>()
  for at, path in paths {
    invariant every name, file in found { is_among(name, paths) and @files.get(name) == file }

    prove every name: Text {
      if listing.lies_within(name, path) and @files.has(name) {
        has_name(sorted.entries_with_prefix(@files.entries(), path), name)
      }
    } by {
      if listing.lies_within(name, path) and @files.has(name) {
        prefix_finds(@files.entries(), path, name)
      }
    }

    for entry in sorted.with_prefix(@files.iter(), path) {
      invariant _rest.is_valid() and not _rest.is_reversed()
      invariant every later in _rest.entries() { @files.get(later.key) == later.value }
      invariant every name, file in found { is_among(name, paths) and @files.get(name) == file }
      invariant every name: Text {
        if is_among(name, paths[..at]) and @files.has(name) { found.has(name) }
      }

      invariant every name: Text {
        if listing.lies_within(name, path) and @files.has(name) {
          found.has(name) or has_name(_rest.entries(), name)
        }
      }

      if listing.is_within(entry.key, path) { found[entry.key] = entry.value }
    }
  }

  found
}
