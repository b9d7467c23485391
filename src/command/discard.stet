// The `discard` command. It waits for its turn at the log, decides, checks that its inputs haven't
// changed meanwhile, and appends its line.
part of main

type DiscardError = log_changed | policy_changed | not_saved(io.Error)

DiscardError is Shown {
  fn text(self) -> Text {
    match self {
      :log_changed => "the log changed meanwhile, so nothing was added to it: try again"
      :policy_changed => "the policy changed meanwhile, so nothing was added to the log: try again"
      :not_saved(cause) =>
        "{cause}: the discard isn't safely logged, but its line may be in the log"
    }
  }
}

// The decision and its line are made in one turn at the log, so that two runs can't each rely on
// the copy that the other is discarding.
fn discard(options: Options, names: Targets, is_dry_run: Bool) -> Outcome {
  claim if is_dry_run { take_turn never called and append never called }
  claim if succeeds and not is_dry_run { append returned _ }
  claim never uses files except [files.read, take_turn, append]

  // It decides in its turn, and the policy that it went by is afterward found to be current.
  claim before event_log.with_discard(_, _, _, _) { is_dry_run or take_turn returned _ }
  claim before append(_, _, _) { last PolicyFile.is_current returned true }
  claim if succeeds {
    after event_log.with_discard(policy, _, _, _) returned _ {
      last PolicyFile.is_current(checked) returned true and identical(checked.policy, policy)
    }
  }

  targets = names.map(name => event_log.parse_target(name))

  // The policy is first read before the turn, so that a slow pipe keeps no other discard waiting.
  var policy_file = read_policy(options.policy)
  path = options.log.path()
  file = if is_dry_run { io.open(path) } else { take_turn(path) }
  if not policy_file.is_current() { policy_file = read_policy(options.policy) }
  seen = file.stat()
  log = file.read_all()
  longer = event_log.with_discard(policy_file.policy, log, today(), targets) catch e {
    // Trying again wouldn't mend this, whatever has been added meanwhile.
    if e is event_log.NotUtf8(_) { fail io.error(path, :not_utf8) }
    check_inputs(policy_file, path, seen)
    fail e
  }

  check_inputs(policy_file, path, seen)
  if is_dry_run {
    return Outcome { text: "Allowed, but not logged\n", is_ok: true }
  }

  append(path, seen, longer[log.size..])
  Outcome { text: "Allowed, and logged\n", is_ok: true }
}

// Opens the log, and keeps other discards waiting until it's closed.
fn take_turn(path: Path) -> io.File {
  claim never uses files except [files.read, io.open_to_write, io.File.lock]

  file = io.open_to_write(path, create: false)
  if file.stat().kind is not :file { fail file.error(:not_file) }
  file.lock()
  file
}

fn check_inputs(policy_file: PolicyFile, log: Path, seen: io.Stat) {
  if not policy_file.is_current() { fail DiscardError.policy_changed }
  check_unchanged(seen, io.stat(log))
}

// Other programs take no lock, so an answer only stands if the log is still as it was `seen`. A
// pipe has been read to its end, and can't grow.
fn check_unchanged(seen: io.Stat, now: io.Stat?) {
  if seen.kind is :file and now != seen { fail DiscardError.log_changed }
}

// Adds to the end of the log in one write, and waits until that's on disk. `io.append_lines` won't
// do, since it cuts the file back after a failure. Nor will an `io.Appender`: if another program
// adds a line just after ours, it fails without syncing, or saying whether ours was written.
fn append(path: Path, seen: io.Stat, addition: Str) {
  claim if succeeds { FileControl.append returned :done }
  claim if succeeds {
    after FileControl.append(_, _) returned _ { io.File.sync returned _ }
  }

  file = match FileControl.open_append(:path(path), 0o600) {
    :ok(handle) => io.File.of(handle, path.display())
    :failed(reason) => fail io.error(path, reason)
  }

  check_unchanged(seen, file.stat())
  {
    if FileControl.append(file.handle, addition) is :failed(reason) { fail file.error(reason) }
    file.sync()
    io.sync_parent(path)
  } catch e {
    fail DiscardError.not_saved(e)
  }
}
