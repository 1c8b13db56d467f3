// A database's folder. Its manifest holds the stack of trials, and says where every sector is.
import bytes
import crc
import error
import file_trees
import io
import system
import ./sectors
import ./stack { Layer, Stack }
import ./tree { Tree }
import ./view { View }

const manifest_name = "manifest"
const checksum_size = 4

// What commands call the database, in place of a trial's name.
pub const base_name = "base"

pub type Store { folder: Path, pub readonly stack: Stack }

// Makes a database with the tree's pages. The folder appears whole or not at all.
pub fn create(folder: Path, contents: Tree) {
  options = system.TreeOptions {
    max_total_bytes: Size.largest(),
    mode: 0o666,
    allow_empty_target: true,
  }

  file_trees.save_tree_with(folder, options, (edit files) => {
    files.add_file(view.base_file_name, fill: add => {
      var sealed = List<u8>()
      for number in 0..contents.page_count {
        page = contents.page(number)
        for index in 0..sectors.per_page {
          sectors.seal(
            edit sealed,
            number * sectors.per_page + index,
            sectors.of_page(page.bytes, index),
          )
        }

        add(sealed)
        sealed.clear()
      }
    })

    layers = Stack(contents.page_count * sectors.per_page)
    files.add_file(manifest_name, fill: add => add(encode_manifest(layers)))
  })
}

pub fn open_to_read(folder: Path) -> Store { Store { folder, stack: read_manifest(folder) } }

pub fn Store.layer(self, name: Str) -> Layer {
  if name == base_name { return stack.base }
  @stack.find(name) else fail error.other("there's no trial {name}")
}

pub fn Store.view(self, layer: Layer) -> View { View(@folder, @stack, layer) }

fn encode_manifest(layers: Stack) -> List<u8> {
  var encoded = bytes.encode(layers)
  encoded.put_le32(crc.crc32c(0, encoded))
  encoded
}

fn read_manifest(folder: Path) -> Stack {
  saved = io.read("{folder}/{manifest_name}") catch io.Error { reason: :missing, .. } {
    fail error.other("there's no database in {folder.display()}")
  }

  end = saved.size - checksum_size
  if end < 0 or saved.le32(end) != crc.crc32c(0, saved[..end]) {
    fail error.other("the manifest in {folder.display()} is damaged")
  }

  bytes.try_decode<Stack>(saved[..end])
    else fail error.other("the manifest in {folder.display()} is from another version")
}
