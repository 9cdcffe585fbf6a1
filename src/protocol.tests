fn is_request(line: Str) -> Bool { parse(line) is not none }

test is_request {
  "JOIN red node-1:/var/lib/a\\040b" => true
  "  WHO\t1 "                        => true
  "CREATE {"x".repeat(255)}"         => true
  "CREATE {"x".repeat(256)}"         => false
  "CREATE café"                      => false
  "create red"                       => false
  "CREATE red green"                 => false
  "SLAVE red"                        => false
  "RENAME n1:/a :"                   => true
  "RENAME a {"x".repeat(255)}"       => true
  "RENAME a {"x".repeat(256)}"       => false
  "RENAME n1:/a"                     => false
  "RENAME a b c"                     => false
  "MACHINES"                         => true
  "MACHINES n1"                      => true
  "MACHINES n1:/a"                   => false
  "MACHINES n1 n2"                   => false
  "MOUNTS"                           => false
  "MOUNTS n1"                        => true
  "MOUNTS n1 n2:/a"                  => true
  "MOUNTS n1:/a"                     => false
  "MOUNTS :"                         => false
  "MOUNTS n1 {"x".repeat(256)}"      => false
  "DROP n1 9223372036854775807"      => true
  "DROP n1"                          => false
  "DROP n1 0"                        => false
  "DROP n1 -1"                       => false
  "DROP n1:/a 1"                     => false
  "WHO 0"                            => false
  "WHO -1"                           => false
  "WHO 9223372036854775808"          => false
}

expect parse([u8(0xff)]) is none
expect parse(concat(["CREATE a", [u8(0x1b)]])) is none
