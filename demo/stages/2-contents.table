# Puts a list of the sections' titles first.
kinds doc(body) section(title, body) para(body) emph(body) note(body) text;
start keep;

keep doc => doc(contents(list@body) keep@body);
keep else => *(keep);

list section => entry(plain@title) list@body;
list else => ;

# An entry has its title's words, without the emphasis or the notes.
plain text => text $;
plain note => ;
plain else => plain@*;
