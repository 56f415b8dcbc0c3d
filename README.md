# Phone call pricing
A TCP server that prices phone call records. Each line that goes either way is one JSON object.

    stet build
    tmp/main --listen 127.0.0.1:7000 --plan plan.json --data data
