# leftbehind

A collector for story games, which frees the parts of a world that the player can never reach again.
