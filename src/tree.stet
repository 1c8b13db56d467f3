// A B+ tree of byte strings, over numbered pages.
//
// A branch has a cell for each child: the least key that the child may hold, and its page number.
// The first cell's key is ignored, since that child takes everything below the second.
import ./node { Cell, Node }
import ./sectors { Batch }
import ./view { View }

const root = 0

// This page heads the list of free pages. Each has one cell, which names the next, or else none.
const free_list = 1

// Rows that are added in order leave this much room in each page, so that a later edit which makes
// a few of them longer doesn't split it.
const spare_room = 400

// `pages` holds those that an edit has touched. The rest are read from `stored` when they're
// needed.
pub type Tree { stored: View?, pub readonly pages: Map<Int, Node>, pub readonly page_count: Int }

pub fn Tree.empty() -> Tree {
  pages = Map.of_pairs([(root, Node(:leaf, [])), (free_list, Node(:free, []))])
  Tree { stored: none, pages, page_count: 2 }
}

pub fn Tree.over(take stored: View) -> Tree {
  page_count = stored.page_count()
  Tree { stored, pages: Map(), page_count }
}

// The tree as it was when it had `page_count` pages, and these sectors in place of the stored ones.
pub fn Tree.rewound(take stored: View, originals: Batch, page_count: Int) -> Tree {
  from stored

  var tree = Tree { stored, pages: Map(), page_count }
  for index, sector in originals.numbers {
    number = sector / sectors.per_page
    tree.touch(number)
    tree.pages[number].write(
      sector % sectors.per_page * sectors.payload_size,
      originals.payload(index),
    )
  }

  tree
}

pub fn Tree.page(self, number: Int) -> Node {
  if @pages.get(number) is some(touched) { return touched }
  Node.of_bytes(@view().page(number))
}

fn Tree.view(self) -> read View { @stored else panic("the tree was read from a layer") }

// Whether both trees read all of this page from the same place.
pub fn Tree.shares_page(self, other: Tree, number: Int) -> Bool {
  @is_stored(number) and other.is_stored(number) and @view().shares_page(other.view(), number)
}

fn Tree.is_stored(self, number: Int) -> Bool { number < @page_count and not @pages.has(number) }

// The sectors that differ from the stored ones, in order. Those of a new page all count.
pub fn Tree.changed_sectors(self) -> Batch {
  var changed = Batch()
  for number in @pages.keys().sorted() {
    before: List<u8>? = if @stored is some(stored) and number < stored.page_count() {
      stored.page(number)
    } else {
      none
    }

    for index in 0..sectors.per_page {
      after = sectors.of_page(@pages[number].bytes, index)
      if before is some(page) and sectors.of_page(page, index) == after { continue }
      changed.add(number * sectors.per_page + index, after)
    }
  }

  changed
}

fn Tree.touch(edit self, number: Int) {
  if not @pages.has(number) { @pages[number] = @page(number) }
}

// Visits the entries in order, starting at `from`, until `visit` returns false.
pub fn Tree.scan<E>(self, from: [u8], visit: fn([u8], [u8]) -> Bool fails E) {
  var pending: List<Int> = [root]
  while pending.pop() is some(number) {
    page = @page(number)
    if page.kind() == :branch {
      for index in reverse child_index(page, from)..page.count() {
        pending.push(link_target(page, index))
      }

      continue
    }

    for index in page.search(from).0..page.count() {
      if not visit(page.key(index), page.value(index)) { return }
    }
  }
}

pub fn Tree.put(edit self, key: [u8], value: [u8]) {
  require key.size <= node.max_key_size, value.size <= node.max_value_size

  right = @put_below(root, key, value) else return

  // The root keeps its number, so its left half moves.
  left = @allocate(@page(root))
  @pages[root] = Node(:branch, [link([], left), right])
}

// Returns whether the key was there. Pages are freed when they're empty and are never merged, since
// that would change sectors whose rows haven't changed.
pub fn Tree.remove(edit self, key: [u8]) -> Bool {
  was_there = @remove_below(root, key)
  if was_there and @pages[root].count() == 0 { @pages[root] = Node(:leaf, []) }
  was_there
}

// If the page splits, returns the cell that its parent needs for the right half.
fn Tree.put_below(edit self, number: Int, key: [u8], value: [u8]) -> Cell? {
  @touch(number)
  edit page = @pages[number]
  if page.kind() == :branch {
    index = child_index(page, key)
    right = try @put_below(link_target(page, index), key, value)
    return @insert(number, index + 1, right.key, right.value)
  }

  (index, is_there) = page.search(key)
  if is_there {
    if page.set_value(index, value) { return none }
    page.remove(index)
  }

  @insert(number, index, key, value)
}

fn Tree.insert(edit self, number: Int, index: Int, key: [u8], value: [u8]) -> Cell? {
  edit page = @pages[number]
  if page.insert(index, key, value) { return none }

  kind = page.kind()
  var cells = page.cells()
  cells.insert(index, Cell { key, value })
  kept = cells_to_keep(cells, index == cells.size - 1)
  page = Node(kind, cells[..kept])
  if kept == cells.size { return none }

  link(cells[kept].key, @allocate(Node(kind, cells[kept..])))
}

// Returns how many of the cells stay in their page. The rest go to a new one.
fn cells_to_keep(cells: [Cell], is_appending: Bool) -> Int {
  total = cells.sum(cell => cell.size())
  if total <= node.capacity { return cells.size }

  var room = if is_appending { node.capacity - spare_room } else { total / 2 }, kept = 0
  while cells[kept].size() <= room {
    room -= cells[kept].size()
    kept += 1
  }

  kept
}

fn Tree.remove_below(edit self, number: Int, key: [u8]) -> Bool {
  @touch(number)
  edit page = @pages[number]
  if page.kind() == :leaf {
    (index, is_there) = page.search(key)
    if is_there { page.remove(index) }
    return is_there
  }

  index = child_index(page, key)
  child = link_target(page, index)
  if not @remove_below(child, key) { return false }
  if @pages[child].count() == 0 {
    @pages[number].remove(index)
    @pages[child] = @page(free_list)
    @pages[free_list] = Node(:free, [link([], child)])
  }

  true
}

// Stores the page in a free place, and returns its number.
fn Tree.allocate(edit self, take page: Node) -> Int {
  @touch(free_list)
  head = @pages[free_list]
  number = if head.count() > 0 { link_target(head, 0) } else { @page_count }
  if number == @page_count { @page_count += 1 } else { @pages[free_list] = @page(number) }
  @pages[number] = page
  number
}

fn child_index(branch: Node, key: [u8]) -> Int {
  (index, is_there) = branch.search(key, first: 1)
  if is_there { index } else { index - 1 }
}

fn link(key: [u8], target: Int) -> Cell { Cell { key, value: u64(target).le_bytes() } }

fn link_target(page: Node, index: Int) -> Int { Int(page.value(index).load_le64(0)) }
