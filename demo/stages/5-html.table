# Gives each kind its name in HTML.
kinds doc(body) contents(entries) entry(title) heading(title) subheading(title) para(body)
  emph(body) text;
start html;

html doc => article(html@body);
html contents => nav(ul(html@entries));
html entry => li(html@title);
html heading => h1(html@title);
html subheading => h2(html@title);
html para => p(html@body);
html emph => em(html@body);
html text => text $;
