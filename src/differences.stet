// Compares two layers. It reads only the pages that they don't share, since an entry is in exactly
// one leaf, and the entries of a shared leaf are the same in both.
import ./node { Node }
import ./tree { Tree }

// Visits each key whose value differs, in order, with its values before and after.
pub fn each_difference<E>(before: Tree, after: Tree, visit: fn([u8], [u8]?, [u8]?) fails E) {
  var was = unshared_entries(before, after), now = unshared_entries(after, before)
  loop {
    match next_side(was.key(), now.key()) {
      :neither => return
      :before => {
        visit(was.leaf().key(was.index), was.value(), none)
        was.advance()
      }
      :after => {
        visit(now.leaf().key(now.index), none, now.value())
        now.advance()
      }
      :both => {
        if was.value() != now.value() { visit(was.leaf().key(was.index), was.value(), now.value()) }
        was.advance()
        now.advance()
      }
    }
  }
}

type Side = before | after | both | neither

// Says which side has the lower key.
fn next_side(before: [u8]?, after: [u8]?) -> Side {
  was = before else return if after is none { :neither } else { :after }
  now = after else return :before
  if was == now { :both } else if was < now { :before } else { :after }
}

// The leaves that are left, last first, and a position in the one that comes next.
type Entries { leaves: List<Node>, index: Int = 0 }

fn unshared_entries(layer: Tree, other: Tree) -> Entries {
  var leaves = List<Node>()
  for number in 0..layer.page_count {
    if layer.shares_page(other, number) { continue }
    page = layer.page(number)
    if page.kind() == :leaf and page.count() > 0 { leaves.push(page) }
  }

  leaves.sort_by(leaf => leaf.key(0))
  leaves.reverse()
  Entries { leaves }
}

fn Entries.leaf(self) -> read Node { @leaves[@leaves.size - 1] }

fn Entries.key(self) -> [u8]? { @leaves.last()?.key(@index) }

fn Entries.value(self) -> [u8] { @leaf().value(@index) }

fn Entries.advance(edit self) {
  @index += 1
  if @index == @leaf().count() {
    _ = @leaves.pop()
    @index = 0
  }
}
