// Shows that words in a part of the page are still there when the parts are joined.
part of report

proof fn joined_contains(parts: [Text], separator: [u8], part: [u8], words: [u8]) {
  require any each in parts { each.bytes == part }
  require part.contains(words)
  decreases parts.size
  claim parts.join(separator).contains(words)

  last = parts.size - 1
  if last > 0 {
    if parts[last].bytes != part { joined_contains(parts[..last], separator, part, words) }
  }
}

proof fn contains_start(page: [u8], line: [u8], start: [u8]) {
  require page.contains(line), line.starts_with(start)
  claim page.contains(start)
}
