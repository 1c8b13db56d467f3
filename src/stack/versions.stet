// Decides whether accepting a trial would undo something.
//
// Accepting makes the database show exactly the trial's rows, so it undoes any edit that the
// database has and the trial never saw. To tell that without comparing rows, each layer has a
// version, and each trial has a history of the versions that it came from:
// - A trial that's started or rebased takes the version of the layer under it. Its history is that
//   layer's, followed by that version, and its starting point keeps a copy (`new_trial`).
// - An edit gives the trial a version that no layer has had. The one that it leaves joins its
//   history if another layer knows it, since only then can it be the database's (`record_edit`).
// - A reset brings back the starting point's history, and the version that ends it (`reset`).
// - The end of a fold gives the database the accepted trial's version (`finish_fold`).
//
// A trial is outdated if the database's version is neither its own nor in its history.
//
// Say that `sale` and `control` start on a database at version A. An edit takes `sale` to B,
// `snapshot` starts on it, and another edit takes `sale` to C. Accepting `snapshot` takes the
// database to B. Now `control`, which only knows A, is outdated. But `sale` came from B, and isn't.
part of stack

// Names what a layer showed at some time. Versions and layers are numbered by the same counter.
pub type Version = Int

// Whether the database has taken edits that the trial never saw, which accepting it would undo.
pub fn Stack.is_outdated(self, layer: Layer) -> Bool {
  claim result == not @has_seen(layer, @version_of(base))

  trial = @trials[layer]
  not trial.knows(@base_version)
}

// Whether the trial shows this version, or came from it.
fn Trial.knows(self, version: Version) -> Bool { @version == version or @history.has(version) }

fn Stack.is_version_shared(self, layer: Layer) -> Bool {
  version = @trials[layer].version
  version == @base_version or @trials.any((other, trial) => other != layer and trial.knows(version))
}

pub spec fn Stack.version_of(self, layer: Layer) -> Version {
  @trials.get(layer)?.version else @base_version
}

// Whether the layer shows this version, or came from it by edits.
pub spec fn Stack.has_seen(self, layer: Layer, version: Version) -> Bool {
  @version_of(layer) == version or (@trials.has(layer) and @trials[layer].history.has(version))
}

// The database and each remaining trial have their versions, and have seen the same ones.
pub spec fn keeps_history(before: Stack, after: Stack, except: Layer?) -> Bool {
  every layer: Layer {
    if layer != except and remains(before, after, layer) {
      after.version_of(layer) == before.version_of(layer) and every version: Version {
        after.has_seen(layer, version) == before.has_seen(layer, version)
      }
    }
  }
}

// This only serves the third format, which is from before `reset` and saved no history for a
// starting point. It works one out, as far as it can, by leaving the trial's own versions out of
// the trial's history. `equals_parent` says that the layer under it shows just that starting point.
//
// In that format only a rebase raised a `file_revision`, so 0 means that there has been none.
fn Stack.inferred_history(self, layer: Layer, equals_parent: Bool) -> List<Version> {
  trial = @trials[layer]

  // Its own versions have higher numbers than it has. After a rebase, so may some of the others.
  // But its own never come first, and only reach the trial under it if that's rebased too.
  inherited = trial.history.filter(version => {
    version < layer
      or version == trial.history[0]
      or (@trials.get(trial.parent) is some(below)
        and below.file_revision == 0
        and below.knows(version))
  })

  if trial.file_revision == 0 or inherited.size == trial.history.size { return inherited }

  restarted = @new_trial(trial.name, trial.parent)
  if equals_parent and trial.history.has(restarted.version) { return inherited + restarted.history }

  // With a version that no other layer has seen, it can't pass for one that it isn't.
  inherited + [@last_id + 1]
}
