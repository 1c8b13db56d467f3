// Reads what one layer shows, by assembling each page from the topmost copies of its sectors.
import io
import ./file_names
import ./sectors { Batch, Source }
import ./stack { Layer, Place, Stack }

pub type View { stack: read Stack, pub readonly layer: Layer, files: Map<Layer, Source> }

pub fn View.new(folder: io.Folder, layers: Stack, layer: Layer) -> View {
  from layers
  claim if succeeds { result.layer == layer }

  var files = Map<Layer, Source>(), next = layer
  while layers.trials.get(next) is some(trial) {
    if not trial.copies.is_empty() {
      files[next] = Source.open(folder, file_names.layer_file(layers, next))
    }

    next = trial.parent
  }

  files[stack.base] = :found(folder.open(file_names.database))
  View { stack: layers, layer, files }
}

pub fn View.page_count(self) -> Int { @stack.sector_count(@layer) / sectors.per_page }

pub fn View.page(self, number: Int) -> List<u8> {
  @read(List.filled_by(sectors.per_page, index => number * sectors.per_page + index)).payloads
}

// Whether both layers read every sector of this page from the same place.
pub fn View.shares_page(self, other: View, number: Int) -> Bool {
  if number >= min(@page_count(), other.page_count()) { return false }
  for sector in number * sectors.per_page..(number + 1) * sectors.per_page {
    if @stack.place(@layer, sector) != other.stack.place(other.layer, sector) { return false }
  }

  true
}

// Sectors that lie side by side in one file are read together.
pub fn View.read(self, numbers: [Int]) -> Batch {
  claim if succeeds { result.numbers == numbers }

  // Each is checked against the digest of the copy that this layer shows.
  claim before Batch.read_from(_, _, _, asked, expected) {
    asked.size == expected.size and every index, number in asked {
      stack.source(@stack.trials, @layer, number) is some(shown)
        and expected[index] == @stack.digest_at(shown)
    }
  }

  places = numbers.map(number => @stack.place(@layer, number) else panic("the layer shows it"))
  committed = places.map(place => @stack.digest_at(place))
  var batch = Batch(), first = 0
  for index, place in places {
    invariant first <= index and batch.numbers == numbers[..first]
    invariant index < places.size or first == index

    if places.get(index + 1) == Place { layer: place.layer, slot: place.slot + 1 } { continue }
    batch.read_from(
      @files[place.layer].file(),
      places[first].slot,
      numbers[first..index + 1],
      committed[first..index + 1],
    )
    first = index + 1
  }

  batch
}
