# Prices Under the Cloth

A market game for a plain line-by-line client. SPEC.md describes it.

    stet build
    tmp/main --listen 127.0.0.1:7000
