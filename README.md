# A Few Patches of Skin

A reef of octopuses who must imitate detailed rocks with only a few rectangles of color, changed one at a time.

    stet build
    tmp/main --listen 127.0.0.1:7000
