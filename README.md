# Salmon sorting gate

A UDP server that tells a fish ladder's gate whether to divert a tagged salmon.
