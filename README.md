# Breaking Trail for Yaks

A terminal game: walk ahead of a herd through late snow, and make a trail for it to follow.

    stet build -o tmp/yaks
    tmp/yaks
