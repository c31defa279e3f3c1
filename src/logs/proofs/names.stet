// Why a search by prefix finds every name below a folder.
part of names

spec fn has_name(entries: [sorted.Entry<Text, FileId>], name: Str) -> Bool {
  any entry in entries { entry.key == name }
}

proof fn prefix_finds(entries: [sorted.Entry<Text, FileId>], path: Str, name: Str) {
  require has_name(entries, name), listing.lies_within(name, path)
  claim has_name(sorted.entries_with_prefix(entries, path), name)

  if entries[0].key != name { prefix_finds(entries[1..], path, name) }
}
