// The trees that translations read and build.

// A node of some kind has a fixed number of branches, such as a section's title and body, and each
// branch holds any number of nodes. Rules can test the text, and pass it on.
pub data Tree { kind: Text, text: Text = "", branches: List<List<Tree>> = [] }
