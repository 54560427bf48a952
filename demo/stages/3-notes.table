# Turns each note into a remark in brackets.
kinds doc(body) contents(entries) entry(title) section(title, body) para(body) emph(body)
  note(body) text;
start inline;

inline note => text " (" inline@body text ")";
inline else => *(inline);
