# Turns each note into a remark in brackets, unless its text marks it as the author's own.
kinds doc(body) contents(entries) entry(title) section(title, body) para(body) emph(body)
  note(body) text;
start inline;

inline note "private" "todo" => ;
inline note => text " (" inline@body text ")";
inline else => *(inline);
