// Text of any length that someone has written. The time that a browser takes to wrap a word grows
// with the square of its length, so a few huge ones could keep everyone from opening a thread.

const longest_run = 200

pub view LongText(text: Str) {
  <p class="prose">
    for i, piece in pieces(text) key i {
      if i > 0 { <wbr/> }
      {piece}
    }
  </p>
}

// Cuts only where it has gone that long without a space, so ordinary text stays whole.
fn pieces(text: Str) -> List<Text> {
  var found = List<Text>(), piece = "", run = 0
  for c in text.chars {
    run = if c is ' ' | '\n' { 0 } else { run + 1 }
    if run > longest_run {
      found.push(replace(edit piece, ""))
      run = 1
    }

    piece.push_char(c)
  }

  found.push(piece)
  found
}
