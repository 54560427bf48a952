# Gives each kind its name in HTML. The levels are listed, so an earlier stage that could give
# another is refused.
kinds doc(body) contents(entries) entry(title) heading "1" "2"(title) para(body) emph(body) text;
start html;

html doc => article(html@body);
html contents => nav(ul(html@entries));
html entry => li(html@title);
html heading "1" => h1(html@title);
html heading "2" => h2(html@title);
html para => p(html@body);
html emph => em(html@body);
html text => text $;
