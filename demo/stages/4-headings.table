# Flattens the sections. The state remembers how deep they were.
kinds doc(body) contents(entries) entry(title) section(title, body) para(body) emph(body) text;
start outer;

outer section => heading(inner@title) inner@body;
outer else => *(outer);

inner section => subheading(inner@title) inner@body;
inner else => *(inner);
