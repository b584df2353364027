// Lemmas that lead from who owns each byte to what a caller sees. None of this is compiled.

part of chunkarena

// Whether only the arena that's now active has changed, and it wrote only where it may.
spec fn Region.has_written_safely(self, before: Region) -> Bool {
  @cursor.id != no_arena
    and @ledger.changes_only_active(@cursor, before.ledger, before.cursor)
    and @memory.size == before.memory.size
    and every at, byte in @memory {
      if before.ledger.is_protected(before.cursor, slot_of(@cursor.id), at) {
        byte == before.memory[at]
      }
    }
}

proof fn objects_are_kept(before: Region, after: Region) {
  require after.has_written_safely(before)

  about keeps_objects(before, after)
  claim keeps_objects(before, after)
}

proof fn nothing_is_revived(before: Region, after: Region) {
  require after.has_written_safely(before)

  about revives_nothing(before, after)
  claim revives_nothing(before, after)
}

proof fn others_are_left_alone(before: Region, after: Region, arena: Arena) {
  require after.has_written_safely(before), after.is_active(arena)

  about leaves_others_alone(before, after, arena)
  claim leaves_others_alone(before, after, arena)

  prove every other: Arena {
    if other != arena and before.is_open(other) {
      after.open_bytes(other) == before.open_bytes(other)
    }
  } by {
    owns_to_bound(before.ledger, before.cursor, slot_of(other.id))
  }
}

proof fn sealed_object_is_new(before: Region, after: Region, object: Object) {
  require after.is_active(object.arena), object.times_emptied == after.cursor.times_emptied
  require after.ledger.has_sealed(after.cursor, before.ledger, before.cursor, object)

  about is_new(before, after, object)
  claim is_new(before, after, object)

  prove every other: Object {
    if before.has(other) {
      not other.overlaps(object.offset, object.offset + object.size)
    }
  }
}

proof fn budgets_are_kept(before: Region, after: Region) {
  require after.ledger.has_charged(before.ledger, slot_of(after.cursor.id))
    or identical(after.ledger, before.ledger)

  about keeps_budgets(before, after)
  claim keeps_budgets(before, after)
}
