# Peer Group Number Keeper
A TCP server that issues the shared and master numbers of mount peer groups, and keeps them across restarts.

    stet build
    tmp/main --listen 127.0.0.1:7400 --data data

## The protocol
A request is one line of words, and gets one reply. Requests may be sent without waiting, and the replies come in order.

| Request | Reply | Refusals |
|-|-|-|
| `CREATE group` | `OK number` | `exists number` |
| `JOIN group mount` | `OK number` | `no_group`, `other_group number`, `full` |
| `LEAVE group mount` | `OK members-left` | `no_group`, `not_member` |
| `SLAVE group mount` | `OK number` | `no_group`, `other_master number`, `full` |
| `UNSLAVE mount` | `OK number held-count` | `not_slave` |
| `FREE group` | `OK number held-count` | `no_group`, `has_members n` and then n lines of `member mount` |
| `WHO number` | `OK free`, or `OK live group=G members=M slaves=N` and then N lines of `slave mount`. It's `OK held …` once the group is freed | |
| `TRACE mount` | `OK shared=number master=number`, with 0 for none | |
