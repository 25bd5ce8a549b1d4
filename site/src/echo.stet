// What she has just done, which is read back to her until she does something else.

pub var text = ""

pub fn say(words: Str) { @text = words }

pub fn add(words: Str) { @text += " {words}" }

pub fn clear() { @text = "" }
