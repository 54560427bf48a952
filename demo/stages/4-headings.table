# Flattens the sections. The state remembers how deep they were, and a heading's text is its level.
kinds doc(body) contents(entries) entry(title) section(title, body) para(body) emph(body) text;
start outer;

outer section => heading "1"(inner@title) inner@body;
outer else => *(outer);

inner section => heading "2"(inner@title) inner@body;
inner else => *(inner);
