# Peer Group Number Keeper
A TCP server that issues the shared and master numbers of mount peer groups, and keeps them across restarts.

    stet build
    tmp/main --listen 127.0.0.1:7400 --data data

## The protocol
A request is one line of words, and gets one reply. Requests may be sent without waiting, and the replies come in order.

| Request | Reply | Refusals |
|-|-|-|
| `CREATE group` | `OK number` | `exists number` |
| `FREE group` | `OK number` | `no_group` |
