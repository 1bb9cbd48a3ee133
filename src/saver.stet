// Decides whether a game may write its save file, which other games may have open too.
import ./run { Run }
import ./save

// What one game knows of the file.
pub type Saver {
  // The run that this game found there, or that it last had saved there. Any other run is another
  // game's.
  known: Run?,
  // Whether the file has held another game's run since then.
  has_seen_other: Bool = false,
}

pub fn Saver.new(take found: Run?) -> Saver { Saver { known: found } }

pub type Overtaken {}

pub Overtaken is Shown {
  fn text(self) -> LogLine {
    "another game has saved there, so the file has been left alone"
  }
}

// What the file holds.
type Found = nothing | current_run | known_run | other_run

fn Saver.identify(self, on_disk: Run?, current: Run) -> Found {
  found = on_disk else return :nothing
  if found == current { :current_run } else if @known == found { :known_run } else { :other_run }
}

// An idle game has no unsaved play, so it loses nothing by leaving the file alone.
fn Saver.is_idle(self, current: Run) -> Bool { @known == current }

type Decision = write | already_saved | keep_quiet | refuse

// An idle game that has seen another's run is out of date, so it mustn't bring back its own even
// if the file has been removed.
table decide(found: Found, is_idle: Bool, has_seen_other: Bool) -> Decision {
  :current_run | _     | _    => :already_saved
  :known_run   | _     | _    => :write
  :other_run   | true  | _    => :keep_quiet
  :other_run   | false | _    => :refuse
  :nothing     | true  | true => :keep_quiet
  :nothing     | _     | _    => :write
}

pub fn Saver.save_changes(edit self, path: Path, current: Run) {
  proved require current.is_intact(), current.has_true_plan(), current.has_true_record()

  // Every save looks at the file afresh, and only replaces the run that this game knows.
  claim before save.store(written, _) {
    last save.load(written) returned found and (found is none or found == old @known)
  }

  claim @known == old @known or @known == current

  // It only leaves the file unwritten if this run is there, or if there's no new play and another
  // run is there or has been.
  spec was_idle = old @known == current
  claim if succeeds {
    save.store(path, current) returned _
      or (last save.load(path) returned some(found) and (found == current or was_idle))
      or (was_idle and old @has_seen_other)
  }

  // An idle game remembers seeing another's run, and from then on it never writes its own.
  claim if was_idle and old @has_seen_other { @has_seen_other and save.store never called }
  claim if was_idle and succeeds and not old @has_seen_other {
    @has_seen_other == (last save.load(path) returned some(found) and found != current)
  }

  // Once its new play is saved, it's like any other game.
  claim if not was_idle and succeeds { not @has_seen_other }

  held = @identify(save.load(path), current)
  if held is :other_run { @has_seen_other = true }
  match decide(held, @is_idle(current), @has_seen_other) {
    :write => @write(path, current)
    :already_saved => @note_saved(current)
    :keep_quiet => {}
    :refuse => fail Overtaken {}
  }
}

fn Saver.write(edit self, path: Path, current: Run) {
  proved require current.is_intact(), current.has_true_plan(), current.has_true_record()

  save.store(path, current) catch e {
    // A save can fail after it has replaced the file, which mustn't look like another game's work.
    if save.load(path) == current { @note_saved(current) }
    fail e
  }

  @note_saved(current)
}

// Saving new play makes this game the latest, so what it saw before no longer matters. An idle game
// is still out of date if its run is put back in the file, so it goes on remembering.
fn Saver.note_saved(edit self, current: Run) {
  if not @is_idle(current) { (@known, @has_seen_other) = (current, false) }
}
