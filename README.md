# buffer-trials

Compares a video player's quality policies over recorded network speeds.

    buffer-trials VIDEO TRACE...
