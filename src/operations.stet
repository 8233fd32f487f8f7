// Works out which attempts are repeats of each other.
//
// A call is one client's run of attempts at something, under one policy. If its caller retries, the
// same thing is called again, and all those calls make up one operation.
import ./ancestry { Ancestry, Link }
import ./attempts { Attempt }

// Attempts are positions in the log. They're in the order that they started, then the order that
// they ended, and then the log's order.
pub data Operation {
  layer: Size,
  caller: Size?,  // The operation that this one serves, which is earlier in the list.
  is_orphan: Bool,
  attempts: List<Size>,
  calls: List<List<Size>>,
}

// What an operation's name is unique within. An attempt has only its parent's id to go by if that
// parent is missing or its parents loop.
type Scope = client(Str) | operation(Size) | parent_id(Str)

pub fn group(
  log: [Attempt],
  layers: [Size],
  links: [Link],
  ancestries: [Ancestry],
) -> List<Operation> {
  var operations = List<Operation>(), by_name = Map<(Scope, Size, Str), Size>()
  var operation_of = List<Size>.filled(log.size, 0)
  for at in ancestry.parents_first(ancestries) {
    caller = ancestry.parent_in_chain(links[at], ancestries[at]).map(up => operation_of[up])
    scope = scope_of(log[at], caller)
    index = by_name.get_or_insert((scope, layers[at], log[at].operation[..]), operations.size)
    if index == operations.size {
      is_orphan = match scope {
        :client(_) => false
        :operation(above) => operations[above].is_orphan
        :parent_id(_) => true
      }

      operations.push(Operation { layer: layers[at], caller, is_orphan, attempts: [], calls: [] })
    }

    operation_of[at] = index
    operations[index].attempts.push(at)
  }

  for edit operation in operations {
    operation.attempts.sort_by(at => (log[at].start, log[at].end, at))
    operation.calls = operation.attempts.group_by(at => links[at]).values()
  }

  operations
}

fn scope_of(attempt: Attempt, caller: Size?) -> Scope {
  if caller is some(above) { return :operation(above) }
  if attempt.parent is some(id) { :parent_id(id) } else { :client(attempt.client) }
}
