// Why a row can be given another slot between the same two neighbors.

part of reconciler

// Whether a wanted row has this slot, and is pending with this ticket.
spec fn Ledger.is_listed_at(self, slot: Slot, ticket: Ticket) -> Bool {
  slot > tail and @bridges.has(slot) and @backlog.tickets.get(slot) == ticket
}

// Whether nothing has changed but where pending rows have their slots and seats.
spec fn Ledger.has_only_reseated(self, before: Ledger<Id, Value>) -> Bool {
  @keeps_tickets(before) and @bridges.has_places_of(before.bridges)
}
