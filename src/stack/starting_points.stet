// What each trial began with, and so which of its sectors are its own edits.
part of stack

// What a trial showed when it began. That's what it still shows, but for the sectors that it has
// edited, whose originals fill the slots of its start file in the order of these lists.
pub data StartingPoint {
  sector_count: Int,
  sectors: List<Int> = [],
  digests: List<Digest> = [],
  history: List<Version> = [],  // the trial's, ending with its version. The third format has none.
}

pub StartingPoint is Bytes { history as "origins" }

// Whether the starting point reads this sector from its trial.
pub spec fn StartingPoint.relies_on(self, sector: Int) -> Bool {
  sector < @sector_count and not @sectors.has(sector)
}

// The sectors whose originals have to be kept, before the trial edits those in `changing`.
pub fn StartingPoint.to_keep(self, changing: [Int]) -> List<Int> {
  claim every sector: Int {
    result.has(sector) == (changing.has(sector) and @relies_on(sector))
  }

  var is_kept = List.filled(@sector_count, false)
  for index, sector in @sectors {
    invariant every other, is_marked in is_kept { is_marked == @sectors[..index].has(other) }

    is_kept[sector] = true
  }

  changing.filter(sector => sector < @sector_count and not is_kept[sector])
}

// These sectors can change in the trial without its starting point seeing that.
pub spec fn Trial.has_originals(self, changing: [Int]) -> Bool {
  if @starting_point is some(point) {
    every sector in changing { not point.relies_on(sector) }
  }
}

// Notes that the originals of these sectors have been added to the trial's start file.
pub fn Stack.record_originals(edit self, layer: Layer, sectors: [Int], digests: [Digest]) {
  require sectors.size == digests.size
  claim differ_only_in(old @trials, @trials, layer)
  claim every other: Layer { @is_frozen(other) == (old self).is_frozen(other) } by {
    order_is_kept(old @trials, @trials, layer, @database(), other)
  }

  // It keeps every original that it had, in the same slot.
  claim (old @trials)[layer].starting_point is some(was)
    and @trials[layer].starting_point is some(now)
    and now.sector_count == was.sector_count
    and now.history == was.history
    and now.sectors == was.sectors + sectors
    and now.digests == was.digests + digests

  edit point = @trials[layer].starting_point else panic("the trial has a starting point")
  point.sectors.extend(sectors)
  point.digests.extend(digests)
}

// Whether the trial has written the sector since its starting point, even if it undid the edit.
pub spec fn Trial.has_edited(self, sector: Int) -> Bool {
  @starting_point is some(point)
    and (point.sectors.has(sector) or point.sector_count <= sector < @sector_count)
}

pub fn Trial.edited_sectors(self) -> List<Int> {
  claim every sector: Int { result.has(sector) == @has_edited(sector) }

  point = @starting_point else panic("the trial has a starting point")
  var found = point.sectors.sorted()
  for sector in point.sector_count..@sector_count { found.push(sector) }
  found
}

// The sectors that the trial holds and hasn't edited.
pub fn Trial.unedited_sectors(self) -> List<Int> {
  claim @starting_point is some(start) and every sector: Int {
    result.has(sector) == (@copies.has(sector) and start.relies_on(sector))
  }

  point = @starting_point else panic("the trial has a starting point")
  point.to_keep(@copies.keys().sorted())
}

// Its starting point is just what it shows.
pub spec fn Trial.is_at_starting_point(self) -> Bool {
  @starting_point is some(point)
    and point.sector_count == @sector_count
    and point.sectors.is_empty()
    and point.digests.is_empty()
    and point.history == @history
    and @history.last() == @version
}

pub spec fn keeps_starting_points(before: Trials, after: Trials) -> Bool {
  every layer, trial in after {
    if before.get(layer) is some(was) { trial.starting_point == was.starting_point }
  }
}
