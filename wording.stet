// The wording that problems, misfits and findings share.
import ./notation/tokens { write_text }

// Names a kind in a message, with the text if it's about one.
pub fn describe_kind(kind: Str, text: Text?) -> Text {
  var out: Text = kind
  if text is some(exact) { write_text(edit out, exact) }
  out
}
