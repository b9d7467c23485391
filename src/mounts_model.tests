// Compares `mounts.choose` with a slow model, in the words of README.md's "Choosing media to
// read". The model keeps no scores. It finds what a reading does by recording it in a copy of the
// archive.
import random
import time { Date }
import ./archive { Archive }
import ./event_log
import ./fixtures { MasterRule, Site }
import ./health
import ./model
import ./mounts { Request }
import ./outlook { Unmendable }
import ./policy { Policy, Shortfall }
import ./reading_order { Reading }
import ./events

// How one judged title stands on the `through` day.
data Verdict { title: Text, trusted: Int, lacks: Shortfall, gap: Int }

fn verdicts(archive: Archive, request: Request) -> List<Verdict> {
  var found = List<Verdict>()
  for name, title in archive.titles {
    held = title.lineage.copies.filter(replica => replica.fate is :held)
    if request.free is some(freed) and not held.any(replica => replica.medium == freed) { continue }
    day = request.through else archive.today
    media = Set.of(
      held
        .filter(replica => replica.standing(day) is :trusted and request.free != replica.medium)
        .map(replica => replica.medium)
    )
    sites = Set.of(media.keys().map(medium => archive.media[medium].site))
    lacks = Shortfall {
      copies: max(title.rule.copies - media.size, 0),
      sites: max(title.rule.sites - sites.size, 0),
      required_sites: title.rule.required_sites.difference(sites),
    }

    gap = max(lacks.copies, max(lacks.sites, lacks.required_sites.size))
    found.push(Verdict { title: name, trusted: media.size, lacks, gap })
  }

  found
}

fn short_titles(archive: Archive, request: Request) -> List<Text> {
  verdicts(archive, request).filter(verdict => verdict.gap > 0).map(verdict => verdict.title)
}

// The archive is unchanged if the reading can't be logged.
fn after_reading(take archive: Archive, medium: Str) -> Archive {
  archive.record(archive.today, :passed(:all_on(medium))) catch events.Problem(_) {}
  archive
}

fn weigh(archive: Archive, request: Request, medium: Str) -> Reading {
  var reading = Reading { medium, site: archive.media[medium].site }
  after = verdicts(after_reading(archive, medium), request)
  for at, was in verdicts(archive, request) {
    is_rescued = was.trusted == 0 and after[at].trusted > 0
    if is_rescued { reading.rescues += 1 }
    if is_rescued or after[at].gap < was.gap { reading.helps += 1 }
  }

  reading
}

fn slow_readings(take archive: Archive, request: Request) -> List<Reading> {
  var readings = List<Reading>()
  while readings.size != request.limit {
    helpful = archive.media.keys()
      .map(medium => weigh(archive, request, medium))
      .filter(
        reading => reading.helps > 0 and (request.site is none or request.site == reading.site)
      )
    best =
      helpful.min_by(reading => (-reading.rescues, -reading.helps, reading.medium[..])) else break
    readings.push(best)
    archive = after_reading(archive, best.medium)
  }

  readings
}

fn slow_unmendable(take archive: Archive, request: Request) -> List<Unmendable> {
  for medium in archive.media.keys() { archive = after_reading(archive, medium) }
  verdicts(archive, request)
    .filter(verdict => verdict.gap > 0)
    .sorted_by(verdict => verdict.title[..])
    .map(verdict => Unmendable { title: verdict.title, shortfall: verdict.lacks })
}

// Compares the answer with the model's, and then adds its readings to the log's text, to see that
// they do what it said.
fn expect_right_answer(policy: Policy, log: Str, today: Date, request: Request) {
  archive = event_log.replay(policy, log, today)
  answer = mounts.choose(archive, request)
  forecast = answer.forecast
  expect answer.readings == slow_readings(archive, request)
  expect forecast.short_without == short_titles(archive, request)
  expect forecast.unmendable == slow_unmendable(archive, request)
  if request.site is none and request.limit is none {
    expect forecast.short_with.sorted() == forecast.unmendable.map(entry => entry.title)
  }

  longer = log + answer.readings.map(reading => "{today} passed {reading.medium}\n").join("")
  later = event_log.replay(policy, longer, answer.through)
  expect forecast.short_with == short_titles(later, request)
  if request.free is some(freed) {
    if not forecast.short_with.is_empty() { return }
    for day in [today, answer.through] {
      expect event_log.with_discard(policy, longer, day, [:all_on(freed)]) succeeds
    }
  } else {
    expect health.endangered(later).map(entry => entry.title).sorted()
      == forecast.short_with.sorted()
  }
}

type FewMedia = Int where 1 <= it <= 3

// These are on either side of the fixtures' two intervals.
table Horizon | days: Int {
  same_day    | 0
  month       | 30
  over_month  | 31
  year        | 365
  over_year   | 366
}

data Options { horizon: Horizon, site: Site?, limit: FewMedia? }

// Tries these options, and the day alone, with no medium to free and then with each that could be.
fn expect_right_answers(master: MasterRule, log: Str, today: Date, options: Options) {
  policy = fixtures.policy_with(master)
  var choices: List<Text?> = [none]
  for name, medium in event_log.replay(policy, log, today).media {
    if not medium.titles.is_empty() { choices.push(name) }
  }

  through = today.plus_days(options.horizon.days)
  site = options.site.map(site => "{site.name}")
  for free in choices {
    expect_right_answer(policy, log, today, Request { through, free })
    expect_right_answer(policy, log, today, Request { through, free, site, limit: options.limit })
  }
}

test "after any history, the answer matches the model and its readings do what it says" (
  steps: model.Steps,
  master: MasterRule,
  options: Options,
) {
  (log, today) = model.log_after(steps)
  expect_right_answers(master, log, today, options)
}

// A history has few titles, and most of their copies are trusted. Here, each of 12 titles has up to
// five copies on eight tapes, of which most are overdue, so the readings compete.
fn crowded_log(seed: u64) -> Text {
  var rng = random.new(seed), log = ""
  for tape in 5..13 {
    log += "2020-01-01 medium T{tape} tape at {Site.all[rng.below(3)].name}\n"
  }

  for title in 0..12 {
    log += "2020-01-01 title v{title} {["master", "master", "news", "drama"][rng.below(4)]}\n"
    log += "2020-01-01 ingested v{title} to T{5 + title % 8}\n"
    for _ in 0..rng.below(5) {
      log += "2020-01-01 ingested v{title} to T{5 + rng.below(8)}\n"
    }
  }

  for tape in 5..13 {
    if rng.below(4) == 0 { log += "2025-01-01 passed T{tape}\n" }
  }

  log
}

test "so it does where many titles share overdue tapes" (
  seed: u64,
  master: MasterRule,
  options: Options,
) {
  expect_right_answers(master, crowded_log(seed), fixtures.today, options)
}
