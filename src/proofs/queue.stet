// Lemmas for the proofs about each project's share of a run.
part of queue

proof fn within_its_reads(slots: [Slot], entries: [Entry], project: Int) {
  require is_permutation(slots.map(slot => slot.entry), entries)
  claim planned_for(slots, project) <= reads_of(entries, project)

  prove planned_for(slots, project) <= reads_of(slots.map(slot => slot.entry), project)
}

proof fn nobody_is_passed(slots: [Slot], entries: [Entry], mark: Entry, lucky: Int, project: Int) {
  require is_permutation(slots.map(slot => slot.entry), entries)
  require every a in slots {
    every b in slots {
      if goes_ahead(a.entry, b.entry) and b.planned > 0 { a.planned == a.entry.reads }
    }
  }

  claim planned_for(slots, lucky) <= reads_ahead(entries, lucky, mark)
    or planned_for(slots, project) >= reads_ahead(entries, project, mark)

  in_order = slots.map(slot => slot.entry)
  if slots.first_where(slot => slot.planned > 0 and not goes_ahead(slot.entry, mark))
      is some(past) {
    prove every slot in slots {
      if goes_ahead(slot.entry, mark) { slot.planned == slot.entry.reads }
    }

    prove planned_for(slots, project) >= reads_ahead(in_order, project, mark)
  } else {
    prove planned_for(slots, lucky) <= reads_ahead(in_order, lucky, mark)
  }
}

proof fn others_dont_count(entries: [Entry], others: [Entry], project: Int) {
  require every entry in others { entry.project != project }
  claim reads_of(entries + others, project) == reads_of(entries, project)
  claim reads_of(others + entries, project) == reads_of(entries, project)
  claim every mark: Entry {
    reads_ahead(entries + others, project, mark) == reads_ahead(entries, project, mark)
      and reads_ahead(others + entries, project, mark) == reads_ahead(entries, project, mark)
  }
}
