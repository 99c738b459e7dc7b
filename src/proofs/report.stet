// Shows that words in a part of the page are still there when the parts are joined.
part of report

proof fn joined_contains(parts: [Text], separator: [u8], part: [u8], words: [u8]) {
  require any each in parts { each.bytes == part }
  require part.contains(words)
  decreases parts.size
  claim parts.join(separator).contains(words)

  last = parts.size - 1
  if last > 0 {
    front = parts[..last].join(separator)
    if parts[last].bytes != part { joined_contains(parts[..last], separator, part, words) }
    either_contains(front, separator, words)
    either_contains(front + separator, parts[last], words)
  }
}

proof fn either_contains(front: [u8], back: [u8], words: [u8]) {
  claim if front.contains(words) or back.contains(words) { (front + back).contains(words) }

  prove every at in 0..=front.size {
    if appears_at(front, words, at) { appears_at(front + back, words, at) }
  }

  prove every at in 0..=back.size {
    if appears_at(back, words, at) { appears_at(front + back, words, front.size + at) }
  }
}

proof fn contains_start(page: [u8], line: [u8], start: [u8]) {
  require page.contains(line), line.starts_with(start)
  claim page.contains(start)

  prove every at in 0..=page.size {
    if appears_at(page, line, at) { appears_at(page, start, at) }
  }
}
