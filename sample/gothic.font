line-height 24

# Digits and Latin letters are borrowed.
fallback sans

U+3000..U+30FF 22
U+4E00..U+9FFF 22
[end]
