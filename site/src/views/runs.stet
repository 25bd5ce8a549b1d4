// Text that lists channels. A run such as "32–34" would read as two channels if a line broke in it.

pub view WholeRuns(text: Str) {
  for index, word in text.split(' ').list() key index {
    if index > 0 { " " }
    if word.contains("–") { <span class="run">{word}</span> } else { {word} }
  }
}
