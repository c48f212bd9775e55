# First Hour on Legs

A web page in Stet, in which you help a newborn antelope learn to walk. SPEC.md has the brief.
