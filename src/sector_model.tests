// A plain model of the layers, in which each one is a full copy of its sectors. It says which of
// those a trial should have stored, and shares no code with src/stack.stet.
import ./sectors
import ./store { Store }

pub type Payloads = List<List<u8>>

pub data ModelLayer {
  parent: Text = "",
  shown: Payloads,
  own: Map<Int, Bool> = Map(),  // whether each sector that it stores was preserved for it
  starting_point: Payloads = [],
  history: List<Int> = [0],  // numbers the states that it has been through, from the database's on
  starting_history: List<Int> = [],
}

// `layers` are in the order that they began, and "base" is the database's file.
pub data SectorModel {
  layers: Map<Text, ModelLayer>,
  accepted: Text? = none,
  unfolded: List<Int> = [],
  edit_count: Int = 0,
  past_end: Payloads = [],  // what the database's file still has beyond the sectors that it shows
}

pub fn payloads_of(database: Store, name: Str) -> Payloads {
  view = database.view(database.layer(name))
  bytes = view.read(List.filled_by(view.page_count() * sectors.per_page, it => it)).payloads
  bytes.chunks(sectors.payload_size).map(payload => copy payload)
}

pub fn SectorModel.new(take shown: Payloads) -> SectorModel {
  SectorModel { layers: Map.of_pairs([("base", ModelLayer { shown })]) }
}

// The layer that a command reads by this name.
pub fn SectorModel.resolved(self, name: Text) -> Text {
  if name == "base" and @accepted is some(trial) { trial } else { name }
}

pub fn SectorModel.start(edit self, name: Text, on: Text) {
  parent = @resolved(on)
  below = @layers[parent]
  @layers[name] = ModelLayer {
    ..below,
    parent,
    own: Map(),
    starting_point: below.shown,
    starting_history: below.history,
  }
}

// The tree decides what an edit's bytes are, so the model is told.
pub fn SectorModel.record_edit(edit self, name: Text, take now: Payloads) {
  changed = all_sectors(now).filter(sector => @layers[name].shown.get(sector) != now[sector])
  _ = @preserve_above(name, changed)
  @edit_count += 1
  edit layer = @layers[name]
  if not changed.is_empty() { layer.history.push(@edit_count) }
  for sector in changed { layer.own[sector] = false }
  layer.shown = now
}

// It's as if the trial had just been started, and edited once.
pub fn SectorModel.rebase(edit self, name: Text, take now: Payloads) {
  was = copy @layers[name]
  end = @layers[was.parent].shown.size
  dropped = all_sectors(was.shown).filter(sector => was.own.has(sector) or sector >= end)
  _ = @preserve_above(name, dropped)
  @start(name, was.parent)
  @record_edit(name, now)
}

// It shows its starting point again, and only keeps an edited sector's room if the layer under it
// has something else there.
pub fn SectorModel.reset(edit self, name: Text) {
  was = copy @layers[name]
  edited = was.own.keys().filter(sector => not was.own[sector])
  _ = @preserve_above(name, edited)

  below = if was.parent == "base" { @base_file() } else { copy @layers[was.parent].shown }
  var own = Map<Int, Bool>()
  for sector, payload in was.starting_point {
    if was.own.get(sector) == true or below.get(sector) != payload { own[sector] = true }
  }

  @layers[name] = ModelLayer {
    ..was,
    shown: was.starting_point,
    own,
    history: was.starting_history,
  }
}

fn SectorModel.base_file(self) -> Payloads { @layers["base"].shown + @past_end }

pub fn SectorModel.discard(edit self, name: Text) {
  _ = @preserve_above(name, @layers[name].own.keys())
  @remove(name, copy @layers[name].parent)
}

// Whether the database is in a state that this trial didn't come from.
pub fn SectorModel.would_undo(self, name: Text) -> Bool {
  not @layers[name].history.has(@layers["base"].history[0])
}

pub fn SectorModel.accept(edit self, name: Text) {
  @accepted = name
  trials = @frozen()
  @unfolded = all_sectors(@layers[name].shown)
    .filter(sector => trials.any(trial => @layers[trial].own.has(sector)))
}

pub fn SectorModel.fold_step(edit self, step_size: Int) {
  name = copy @accepted else panic("a fold is under way")
  batch = copy @unfolded.first_items(step_size)
  if batch.is_empty() {
    file = @base_file()
    @past_end = file.last_items(max(file.size - @layers[name].shown.size, 0))
    @layers["base"] = ModelLayer {
      shown: @layers[name].shown,
      history: @layers[name].history.last_items(1),
    }

    @remove(name, "base")
    @accepted = none
  } else if not @preserve_above("base", batch) {
    @unfolded.remove_range(0, batch.size)
  }
}

// The accepted trial and those under it.
pub fn SectorModel.frozen(self) -> List<Text> {
  var trials = List<Text>(), next = @resolved("base")
  while next != "base" {
    trials.push(next)
    next = @layers[next].parent
  }

  trials
}

// Every layer has the model's bytes, and every trial stores the model's sectors and no others.
pub fn SectorModel.check(self, database: Store) {
  expect database.stack.trials.size == @layers.size - 1
  for name, layer in @layers {
    expect payloads_of(database, name) == @layers[@resolved(name)].shown
    if name == "base" { continue }

    if @accepted is none {
      expect database.stack.is_outdated(database.layer(name)) == @would_undo(name)
    }

    copies = database.stack.trials[database.layer(name)].copies
    expect Map.of_pairs(copies.map((sector, own) => (sector, own.is_preserved))) == layer.own
    expect database.layer_file_size(database.layer(name)) <= 2 * copies.size * sectors.slot_size

    edited = layer.own.count(
      (sector, is_preserved) => sector < layer.starting_point.size and not is_preserved
    )
    expect database.start_file_size(database.layer(name)) == edited * sectors.slot_size
    start = database.starting_point(name)
    expect List.filled_by(start.page_count, number => start.page(number).bytes).join([])
      == layer.starting_point.join([])
  }
}

// Returns whether any trial needed a copy.
fn SectorModel.preserve_above(edit self, name: Text, changing: [Int]) -> Bool {
  var has_copied = false
  for _, edit layer in @layers {
    for sector in changing {
      if layer.parent == name and sector < layer.shown.size and not layer.own.has(sector) {
        layer.own[sector] = true
        has_copied = true
      }
    }
  }

  has_copied
}

fn SectorModel.remove(edit self, name: Text, new_parent: Text) {
  @layers.retain((other, _) => other != name)
  for _, edit layer in @layers {
    if layer.parent == name { layer.parent = new_parent }
  }
}

fn all_sectors(shown: Payloads) -> List<Int> { List.filled_by(shown.size, it => it) }
