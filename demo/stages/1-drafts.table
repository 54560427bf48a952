# Drops the author's drafts.
kinds doc(body) section(title, body) para(body) emph(body) note(body) draft(body) text;
start publish;

publish draft => ;
publish else => *(publish);
