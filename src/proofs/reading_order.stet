// Why the shortcuts in reading_order.stet change no answer. Nothing calls these lemmas, since no
// claim gives the order of the readings. That the code applies them rightly is tested, in
// mounts_model.tests.
part of reading_order

// Whether a title with this need could be offered this gain.
spec fn Need.allows(self, gain: Gain) -> Bool {
  @copies >= 0
    and @sites >= 0
    and @required_sites >= 0
    and (@required_sites > 0 or gain != :required_site)
}

// For the queue in `best_first`. A medium that doesn't help a title won't help after another is
// read, whether or not that one takes its site.
pub proof fn help_never_starts(need: Need, taken: Gain, offered: Gain) {
  require need.allows(taken), need.allows(offered)

  claim need.is_helped_by(offered)
    or not (need.after(taken).is_helped_by(offered) or need.after(taken).is_helped_by(:extra_copy))
}

// For the first shortcut in `suppose_pass`. A reading that doesn't help a title has no bearing on
// whether the next one does, even at the same site.
pub proof fn no_help_is_no_change(need: Need, taken: Gain, offered: Gain) {
  require need.allows(taken), need.allows(offered), not need.is_helped_by(taken)

  claim need.after(taken).is_helped_by(offered) == need.is_helped_by(offered)
  claim not need.after(taken).is_helped_by(:extra_copy)
}

// For the second shortcut. If even the least gain still helps after an extra copy, then every offer
// helps both before and after it.
pub proof fn every_offer_still_helps(need: Need, offered: Gain) {
  require need.allows(offered), need.after(:extra_copy).is_helped_by(:extra_copy)

  claim need.is_helped_by(offered) and need.after(:extra_copy).is_helped_by(offered)
}
