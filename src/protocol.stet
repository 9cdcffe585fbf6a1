// Turns a line into a request, and a reply into lines. README.md describes the protocol.
import ./engine { Answer, Reply, Request }
import ./keeper { Refusal }
import ./terms { Name }

// The longest line, with its ending. It has room for a command and two names.
pub const max_line_size = 1_024

// The reply to a line that isn't a request.
pub const syntax_error = "ERR syntax\n"

pub fn parse(line: [u8]) -> Request? {
  match (try line.utf8()).words().list() {
    ["CREATE", group] => :execute(:create(try Name.of(group)))
    ["FREE", group] => :execute(:free(try Name.of(group)))
    else => none
  }
}

pub fn format(reply: Reply) -> Text {
  match reply {
    :answered(answer) => format_answer(answer)
    :refused(refusal) => format_refusal(refusal)
    :looked_up(_) => panic("there are no queries")
    :failed(failure) => if failure.had_no_effect() { "ERR unavailable\n" } else { "ERR in_doubt\n" }
  }
}

fn format_answer(answer: Answer) -> Text {
  match answer {
    :number(number) => "OK {number}\n"
  }
}

fn format_refusal(refusal: Refusal) -> Text {
  match refusal {
    :exists(number) => "ERR exists {number}\n"
    :no_group => "ERR no_group\n"
  }
}
