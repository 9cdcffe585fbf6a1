// README.md's two examples, each on a fresh server.
import server/scenarios
import ./helpers { send, with_server }

with scenarios

fn check_example(exchanges: [(Str, Str)]) {
  with_server(() => {
    for (request, reply) in exchanges { expect send("a", request) == reply }
  })
}

test "the first example runs as shown" {
  check_example([
    ("CREATE web", "OK 1"),
    ("JOIN web node1:/srv", "OK 1"),
    ("SLAVE web node2:/srv", "OK 1"),
    ("FREE web", "ERR has_members 1\nmember node1:/srv"),
    ("LEAVE web node1:/srv", "OK 0"),
    ("FREE web", "OK 1 1"),
    ("CREATE logs", "OK 2"),
    ("WHO 1", "OK held group=web members=0 slaves=1\nslave node2:/srv"),
    ("UNSLAVE node2:/srv", "OK 1 0"),
    ("CREATE cache", "OK 1"),
  ])
}

test "the example of clearing a machine runs as shown" {
  mounts = "mount node1:/log shared=2 master=0\nmount node1:/srv shared=1 master=0"
  check_example([
    ("CREATE web", "OK 1"),
    ("CREATE logs", "OK 2"),
    ("JOIN web node1:/srv", "OK 1"),
    ("JOIN logs node1:/log", "OK 2"),
    ("SLAVE web node2:/srv", "OK 1"),
    ("MACHINES", "OK machines=2 listed=2\nmachine node1 mounts=2\nmachine node2 mounts=1"),
    ("MOUNTS node1", "OK mounts=2 stamp=2 listed=2\n{mounts}"),
    ("DROP node1 2", "OK mounts=2 freed=2 released=1"),
    ("WHO 1", "OK held group=web members=0 slaves=1\nslave node2:/srv"),
  ])
}
