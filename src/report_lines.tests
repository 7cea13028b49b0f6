// Picks lines out of a printed report, so that a test can show just the ones that it's about.

// Returns the first line that begins with these words, and the rest of its paragraph.
pub fn lines_from(report: Str, words: Str) -> List<Text> {
  lines = report.lines().map(line => Text(line))
  start = lines.find_where(line => line.starts_with(words)) else return []
  end = start + (lines[start..].find("") else lines.size - start)
  copy lines[start..end]
}

// Returns each line that has these words in it, without its indentation.
pub fn lines_with(report: Str, words: Str) -> List<Text> {
  report.lines().filter(line => line.contains(words)).map(line => Text(line.trim()))
}
