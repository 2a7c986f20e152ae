# buffer-trials

Compares a video player's quality policies over recorded network speeds. So far it reads a video's
segment sizes.
