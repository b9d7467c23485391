// Why the line that logs a discard is read back as the same discard.
part of event_log

spec fn is_name(word: Str) -> Bool {
  word.size > 0 and every c in word.chars {
    not (c is '@' | ':' or c.is_space() or c.is_unsafe_to_print())
  }
}

// Whether this is one word of a line, and doesn't start a comment.
spec fn is_word(word: [u8]) -> Bool {
  word.size > 0 and word[0] != '#' and every byte in word { not byte.is_space() }
}

spec fn is_good_name(name: Str) -> Bool { is_name(name) and is_word(name) }

spec fn declares_a_good_name(event: Event) -> Bool {
  match event {
    :title(name, _) | :medium(name, _, _) => is_good_name(name)
    else => true
  }
}

spec fn has_good_names(target: Target) -> Bool {
  match target {
    :one(name) => is_good_name(name.title) and is_good_name(name.medium)
    :all_on(medium) => is_good_name(medium)
  }
}

spec fn can_be_logged(targets: [Target]) -> Bool {
  targets.size > 0 and every target in targets { has_good_names(target) }
}

spec fn spells(word: [u8], target: Target) -> Bool {
  has_good_names(target) and match target {
    :all_on(medium) => word == medium
    :one(name) => match name.number {
      some(number) =>
        word == name.title.bytes + ['@'] + (name.medium.bytes + [':'] + signed_decimal(number))
      none => word == name.title.bytes + ['@'] + name.medium.bytes
    }
  }
}

spec fn spell(words: [[u8]], targets: [Target]) -> Bool {
  words.size == targets.size
    and targets.size > 0
    and every at, target in targets { spells(words[at], target) }
}

spec fn says_discarded(line: [u8], date: Date, targets: [Target]) -> Bool {
  words = line.word_list()
  not line.has('\n')
    and words.size > 2
    and (every word in words { is_word(word) })
    and words[0] == time.date_text(date)
    and words[1] == "discarded"
    and spell(words[2..], targets)
}

proof fn name_has_no_separator(name: Str) {
  about is_name(name)
  claim if is_name(name) { not name.bytes.has('@') and not name.bytes.has(':') }
}

proof fn line_says_discarded(line: [u8], date: Date, targets: [Target], names: [[u8]]) {
  require spell(names, targets)
  require line == time.date_text(date) + " discarded " + names.join(" ")
  claim says_discarded(line, date, targets)

  joined_words_split(names, [])
  word_splits_off("discarded", [' '] + names.join(" "))
  space_is_skipped("discarded " + names.join(" "))
  word_splits_off(time.date_text(date), " discarded " + names.join(" "))
  prove line.word_list() == [time.date_text(date), "discarded"] + names
}

proof fn joined_words_split(words: [[u8]], rest: [u8]) {
  require words.size > 0, every word in words { is_word(word) }
  require rest.size == 0 or rest[0] == ' '
  claim (words.join(" ") + rest).word_list() == words + rest.word_list()
  claim not words.join(" ").has('\n')

  last = words[words.size - 1]
  word_splits_off(last, rest)
  space_is_skipped(last + rest)
  if words.size > 1 {
    joined_words_split(words[..words.size - 1], [' '] + last + rest)
  }
}

proof fn word_splits_off(word: [u8], rest: [u8]) {
  require is_word(word), rest.size == 0 or rest[0] == ' '
  claim (word + rest).word_list() == [word] + rest.word_list()
}

proof fn space_is_skipped(rest: [u8]) { claim ([' '] + rest).word_list() == rest.word_list() }
