# Home search with near misses
A property search server, which answers lines of JSON over TCP. SPEC.md says what it's for.

    stet build
    tmp/main --listen 127.0.0.1:7070 --listings listings.jsonl
