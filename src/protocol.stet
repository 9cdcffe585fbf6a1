// Turns a line into a request, and a reply into lines. README.md describes the protocol.
import ./engine { Answer, Reply, Request }
import ./keeper { Refusal }
import ./terms { Name }

// The longest line, with its ending. It has room for a command and two names.
pub const max_line_size = 1_024

// The reply to a line that isn't a request.
pub const syntax_error = "ERR syntax\n"

pub fn parse(line: [u8]) -> Request? {
  match (try line.utf8()).words().list() {
    ["CREATE", group] => :execute(:create(try Name.of(group)))
    ["FREE", group] => :execute(:free(try Name.of(group)))
    ["JOIN", group, mount] => :execute(:join(try Name.of(group), try Name.of(mount)))
    ["LEAVE", group, mount] => :execute(:leave(try Name.of(group), try Name.of(mount)))
    ["SLAVE", group, mount] => :execute(:slave(try Name.of(group), try Name.of(mount)))
    ["UNSLAVE", mount] => :execute(:unslave(try Name.of(mount)))
    else => none
  }
}

pub fn format(reply: Reply) -> Text {
  match reply {
    :answered(answer) => format_answer(answer)
    :refused(refusal) => format_refusal(refusal)
    :looked_up(_) => panic("there are no queries")
    :failed(failure) => if failure.had_no_effect() { "ERR unavailable\n" } else { "ERR in_doubt\n" }
  }
}

fn format_answer(answer: Answer) -> Text {
  match answer {
    :number(number) => "OK {number}\n"
    :members_left(count) => "OK {count}\n"
    :held_by(number, slaves) => "OK {number} {slaves}\n"
  }
}

fn format_refusal(refusal: Refusal) -> Text {
  match refusal {
    :exists(number) => "ERR exists {number}\n"
    :no_group => "ERR no_group\n"
    :has_members(members) => "ERR has_members {members.size}\n{format_mounts("member", members)}"
    :other_group(number) => "ERR other_group {number}\n"
    :not_member => "ERR not_member\n"
    :other_master(number) => "ERR other_master {number}\n"
    :not_slave => "ERR not_slave\n"
    :full => "ERR full\n"
  }
}

// Writes a line for each mount. They're sorted, so that a restart doesn't change a listing.
fn format_mounts(role: Str, mounts: [Name]) -> Text {
  var text = ""
  for mount in mounts.sorted() { text.add("{role} {mount}\n") }
  text
}
