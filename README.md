# spanmark

Parses tags that may overlap, pause and resume into plain text with labeled spans, and writes any
set of spans back as markup.
