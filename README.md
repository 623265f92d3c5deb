# feedmerge

A TCP server that merges many sorted feeds of JSON records into one.

    stet build
    tmp/main --listen 127.0.0.1:7400
