// Lemmas for `answers_never_change`. Two histories that have the same version in force at each
// moment up to some moment also have the same list of versions up to it.
part of past

spec fn agree(first: [Version], second: [Version], moment: Int) -> Bool {
  (every version in first { version.stamp > moment or second.has(version) })
    and every version in second { version.stamp > moment or first.has(version) }
}

proof fn in_force_at_own_stamp(versions: [Version]) {
  require is_in_order(versions)
  claim every version in versions { in_force(versions, version.stamp) == version }
}

proof fn same_versions(first: [Version], second: [Version], moment: Stamp) {
  require is_in_order(first) and is_in_order(second)
  require every earlier: Stamp {
    earlier > moment or in_force(first, earlier) == in_force(second, earlier)
  }

  claim agree(first, second, moment)

  in_force_at_own_stamp(first)
}
