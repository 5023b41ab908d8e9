part of chance

proof fn pascal(total: Int, picked: Int) {
  require total >= 1
  claim choose(total, picked) == choose(total - 1, picked - 1) + choose(total - 1, picked)
}

proof fn choose_ratio(total: Int, picked: Int) {
  require total >= 0, picked >= 0
  decreases total
  claim choose(total, picked + 1) * (picked + 1) == choose(total, picked) * (total - picked)

  if total > 0 {
    choose_ratio(total - 1, picked)
    if picked > 0 { choose_ratio(total - 1, picked - 1) }
  }
}

proof fn ways_ratio(faulty: Int, sound: Int, testers: Int, found: Int) {
  require faulty >= 0, sound >= 0, 0 <= found < testers
  claim ways(faulty, sound, testers, found + 1) * ((found + 1) * (sound - testers + found + 1))
    == ways(faulty, sound, testers, found) * ((faulty - found) * (testers - found))

  choose_ratio(faulty, found)

  // To pick one more faulty device is to pick one fewer sound one.
  choose_ratio(sound, testers - found - 1)
}

// With too few sound devices to go round, some testers have to be faulty.
proof fn none_below(faulty: Int, sound: Int, testers: Int, found: Int) {
  require found < max(0, testers - sound)
  decreases max(0, found + 1)
  claim ways_up_to(faulty, sound, testers, found) == 0

  if found >= 0 { none_below(faulty, sound, testers, found - 1) }
}

// If one sound device turns faulty, the picks that are lost are those that have it and `found`
// more.
proof fn one_more_faulty(faulty: Int, sound: Int, testers: Int, found: Int) {
  require faulty >= 0, sound >= 1, found >= -1
  decreases found + 1
  claim ways_up_to(faulty, sound, testers, found)
    == ways_up_to(faulty + 1, sound - 1, testers, found)
      + ways(faulty, sound - 1, testers - 1, found)

  if found >= 0 {
    one_more_faulty(faulty, sound, testers, found - 1)
    pascal(sound, testers - found)
  }
}

// This is half of Vandermonde's identity. Making the faulty devices sound, one at a time, loses no
// picks, and ends with all of them.
proof fn at_most_all_ways(faulty: Int, sound: Int, testers: Int, found: Int) {
  require faulty >= 0, sound >= 0, found >= 0
  decreases (faulty, found)
  claim ways_up_to(faulty, sound, testers, found) <= choose(faulty + sound, testers)

  if faulty > 0 {
    one_more_faulty(faulty - 1, sound + 1, testers, found)
    at_most_all_ways(faulty - 1, sound + 1, testers, found)
  } else if found > 0 {
    at_most_all_ways(0, sound, testers, found - 1)
  }
}

proof fn rounds_up(value: Int, scaled: Int, gain: Int, loss: Int, before: Int, after: Int) {
  require gain > 0, after >= 0, after * loss == before * gain, scaled * gain >= value * loss
  claim scaled * after >= value * before
}

proof fn rounds_down(value: Int, scaled: Int, gain: Int, loss: Int, before: Int, after: Int) {
  require gain > 0,
    loss > 0,
    after * loss == before * gain,
    scaled * loss <= value * gain,
    value <= before
  claim scaled <= after
}

proof fn settles(so_few: Int, more: Int, seen: Int, up_to_seen: Int, all: Int, percent: Int) {
  require seen > 0, 0 < percent < 100, more * (100 - percent) > so_few * percent
  require so_few * seen >= unit * up_to_seen, more * seen <= unit * (all - up_to_seen)
  claim up_to_seen * 100 < all * (100 - percent)

  mul_monotonic(so_few * percent + 1, more * (100 - percent), seen)
}
