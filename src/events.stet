// The things that can happen in an archive, and the reasons why a record of one may be rejected.
import time { Date }
import ./lineage { Replica }

pub type Event =
  | title(name: Text, class: Text)
  | medium(name: Text, kind: Text, site: Text)
  | ingested(title: Text, medium: Text)  // a copy arrived from outside the archive
  | copied(source: CopyName, to: Text)
  | passed(Target)
  | passed_except(medium: Text, failed: List<CopyName>)  // one reading, with some bad files
  | failed(Target)
  | moved(medium: Text, site: Text)
  | migrated(from: Text, to: Text)  // everything on a medium was copied, and the old copies remain
  | lost(medium: Text)  // missing or destroyed, which says nothing against the copies made from it
  | discarded(List<Target>)  // this has already happened. To ask first, use `Archive.discard`

// `number` tells apart the copies of a title that one medium has held, counting from 1. It may be
// left out if there has only ever been one.
pub data CopyName { title: Text, medium: Text, number: Int? = none }

// One copy, or all the copies that a medium holds.
pub type Target = one(CopyName) | all_on(medium: Text)

pub fn Target.medium(self) -> Str {
  match self {
    :one(name) => name.medium
    :all_on(medium) => medium
  }
}

// Whether this target stands for the copy at this index among a title's copies.
pub spec fn Target.names(self, title: Str, copies: [Replica], at: Int) -> Bool {
  replica = copies.get(at) else return false
  match self {
    :all_on(medium) => replica.medium == medium and replica.fate is :held
    :one(name) => name.title == title and replica.medium == name.medium and match name.number {
      some(number) => count_on(copies[..at], name.medium) == number - 1
      none => count_on(copies, name.medium) == 1
    }
  }
}

pub spec fn count_on(copies: [Replica], medium: Str) -> Int {
  copies.count(replica => replica.medium == medium)
}

pub CopyName is Shown {
  fn text(self) -> Text {
    if @number is some(number) { "{@title}@{@medium}:{number}" } else { "{@title}@{@medium}" }
  }
}

pub Target is Shown {
  fn text(self) -> Text {
    match self {
      :one(name) => name.text()
      :all_on(medium) => medium
    }
  }
}

pub type Noun = title | class | medium | kind | site

pub type Problem =
  | unknown(Noun, name: Text)
  | duplicate(Noun, name: Text)
  | no_such_copy(CopyName)
  | ambiguous_copy(CopyName)
  | copy_is_gone(CopyName)
  | copy_is_not_on(CopyName, medium: Text)
  | no_copy_excepted
  | every_copy_excepted(medium: Text)
  | medium_is_empty(Text)
  | medium_is_lost(Text)
  | migrated_to_itself(Text)
  | out_of_order(date: Date, latest: Date)
  | due_beyond_calendar

pub Problem is Shown {
  fn text(self) -> Text {
    match self {
      :unknown(noun, name) => "there is no {noun.name} called {name}"
      :duplicate(noun, name) => "there is already a {noun.name} called {name}"
      :no_such_copy(name) => "there is no copy {name}"
      :ambiguous_copy(name) => "{name} could be several copies: add a number, as in {name}:2"
      :copy_is_gone(name) => "{name} has been lost or discarded"
      :copy_is_not_on(name, medium) => "{name} isn't a copy on {medium}"
      :no_copy_excepted => "except needs at least one copy"
      :every_copy_excepted(medium) => "that is every copy on {medium}: write failed {medium}"
      :medium_is_empty(medium) => "{medium} holds no copies"
      :medium_is_lost(medium) => "{medium} has been lost"
      :migrated_to_itself(medium) => "{medium} can't be migrated to itself"
      :out_of_order(date, latest) => "{date} is before {latest}, which the log has already reached"
      :due_beyond_calendar => "the next check would be due after the year 9999"
    }
  }
}
